Table "t"
  Stage       Below   Delay  Breaker  Sheds
  63-1   66.999 bar  315 ms    60 ms  distillery
  81-1     59.00 Hz  100 ms    60 ms  distillery, irrigation

This table survives 1 of 1 scenario, with a disruption of 8.500.
That leaves out 1 trip of a case's only generator, which no table can survive.

Extremes
  Case  Trip  Min Hz  Max Hz  End Hz  Min bar  Shed MW  Result
  wet   -      58.62   60.00   59.41     66.6    4.000  survives
  wet   TG1        -       -       -        -        -  BLACKOUT: no generator is left

Timeline: wet
   0.000 s  grid lost while importing 9.000 MW
   0.130 s  relay 63-1 picks up
   0.345 s  relay 81-1 picks up
   0.445 s  relay 63-1 trips
   0.445 s  relay 81-1 trips
   0.505 s  relay 63-1 sheds distillery, 1.500 MW
   0.505 s  relay 81-1 sheds irrigation, 2.500 MW
   0.595 s  lowest frequency, 58.62 Hz
  30.000 s  run ends at 59.41 Hz and 66.6 bar
