Tested 16 tables, and there are no others.
Your table "t" survives 1 of 1 scenario, with a disruption of 14.500.

The least disruptive tested table that survives
  Stage     Below   Delay  Breaker  Sheds
  81-1   59.00 Hz  100 ms    60 ms  shredder

This table survives 1 of 1 scenario, with a disruption of 5.000.
That leaves out 1 trip of a case's only generator, which no table can survive.

Extremes
  Case  Trip  Min Hz  Max Hz  End Hz  Min bar  Shed MW  Result
  peak  -      58.93   60.00   59.74     66.1    2.500  survives
  peak  TG1        -       -       -        -        -  BLACKOUT: no generator is left

Timeline: peak
   0.000 s  grid lost while importing 4.500 MW
   1.135 s  relay 81-1 picks up
   1.235 s  relay 81-1 trips
   1.295 s  relay 81-1 sheds shredder, 2.500 MW
   1.295 s  lowest frequency, 58.93 Hz
  30.000 s  run ends at 59.74 Hz and 66.1 bar
