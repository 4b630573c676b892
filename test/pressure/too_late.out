Table "t"
  Stage      Below     Delay  Breaker  Sheds
  81-1    59.00 Hz    100 ms    60 ms  -
  63-1   59.00 bar  60000 ms    60 ms  distillery

This table FAILS 1 of 1 scenario, with a disruption of 6.000.
That leaves out 1 trip of a case's only generator, which no table can survive.

Extremes
  Case  Trip  Min Hz  Max Hz  End Hz  Min bar  Shed MW  Result
  wet   -      59.15   60.00   59.71     54.8    1.500  FAILS: steam pressure lost at 101.715 s
  wet   TG1        -       -       -        -        -  BLACKOUT: no generator is left

Timeline: wet
    0.000 s  grid lost while importing 4.000 MW
   88.390 s  relay 63-1 picks up
  101.715 s  steam pressure falls below 58 bar
  148.390 s  relay 63-1 trips
  148.450 s  relay 63-1 sheds distillery, 1.500 MW
  148.450 s  lowest frequency, 59.15 Hz
  400.000 s  run ends at 59.71 Hz and 67.1 bar
