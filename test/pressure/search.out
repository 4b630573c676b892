Tested 16 tables, and there are no others.
Your table "t" FAILS 2 of 2 scenarios, with a disruption of 0.000.

The least disruptive tested table that survives
  Stage      Below    Delay  Breaker  Sheds
  81-1    59.00 Hz   100 ms    60 ms  distillery
  63-1   63.00 bar  2000 ms    60 ms  irrigation

This table survives 2 of 2 scenarios, with a disruption of 8.500.
That leaves out 2 trips of a case's only generator, which no table can survive.

Extremes
  Case  Trip  Min Hz  Max Hz  End Hz  Min bar  Shed MW  Result
  wet   -      59.26   60.00   59.71     62.2    2.500  survives
  wet   TG1        -       -       -        -        -  BLACKOUT: no generator is left
  peak  -      58.97   60.00   59.75     66.9    1.500  survives
  peak  TG1        -       -       -        -        -  BLACKOUT: no generator is left

Timeline: wet
    0.000 s  grid lost while importing 4.000 MW
    0.865 s  lowest frequency, 59.26 Hz
   43.515 s  relay 63-1 picks up
   45.515 s  relay 63-1 trips
   45.575 s  relay 63-1 sheds irrigation, 2.500 MW
  120.000 s  run ends at 59.71 Hz and 62.2 bar

Timeline: peak
    0.000 s  grid lost while importing 3.800 MW
    1.720 s  relay 81-1 picks up
    1.820 s  relay 81-1 trips
    1.880 s  relay 81-1 sheds distillery, 1.500 MW
    1.880 s  lowest frequency, 58.97 Hz
  120.000 s  run ends at 59.75 Hz and 67.4 bar
