Table "t"
  Stage       Below    Delay  Breaker  Sheds
  81-1     59.00 Hz   100 ms    60 ms  distillery
  63-1   63.125 bar  2001 ms    58 ms  distillery, knives

This table survives 2 of 2 scenarios, with a disruption of 30.000.
That leaves out 2 trips of a case's only generator, which no table can survive.

Extremes
  Case       Trip  Min Hz  Max Hz  End Hz  Min bar  Shed MW  Result
  importing  -      58.47   60.00   59.31     62.9    3.500  survives
  importing  TG1        -       -       -        -        -  BLACKOUT: no generator is left
  stopped    -      59.53   60.00   59.85     62.8    2.000  survives
  stopped    TG1        -       -       -        -        -  BLACKOUT: no generator is left

Timeline: importing
    0.000 s  grid lost while importing 9.000 MW
    0.345 s  relay 81-1 picks up
    0.445 s  relay 81-1 trips
    0.505 s  relay 81-1 sheds distillery, 1.500 MW
    0.765 s  lowest frequency, 58.47 Hz
   33.225 s  relay 63-1 picks up
   35.230 s  relay 63-1 trips
   35.290 s  relay 63-1 sheds knives, 2.000 MW
  120.000 s  run ends at 59.31 Hz and 64.7 bar

Timeline: stopped
    0.000 s  grid lost while importing 2.500 MW
    0.870 s  lowest frequency, 59.53 Hz
   62.805 s  relay 63-1 picks up
   64.810 s  relay 63-1 trips
   64.870 s  relay 63-1 sheds distillery, 0.000 MW
   64.870 s  relay 63-1 sheds knives, 2.000 MW
  120.000 s  run ends at 59.85 Hz and 62.8 bar
