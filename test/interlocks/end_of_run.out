Table "t"
  Stage      Below     Delay  Breaker  Sheds
  81-1    59.00 Hz    100 ms    60 ms  shredder
  63-1   65.80 bar  60000 ms    60 ms  carrier

This table FAILS 1 of 2 scenarios, with a disruption of 6.500.
That leaves out 2 trips of a case's only generator, which no table can survive.

Extremes
  Case    Trip  Min Hz  Max Hz  End Hz  Min bar  Shed MW  Result
  gone    -      58.51   60.00   59.11     63.8    3.000  survives
  gone    TG1        -       -       -        -        -  BLACKOUT: no generator is left
  timing  -      59.30   60.00   59.49     65.2    0.000  FAILS: a stage is still timing at the end
  timing  TG1        -       -       -        -        -  BLACKOUT: no generator is left

Timeline: gone
   0.000 s  grid lost while importing 10.000 MW
   0.350 s  relay 81-1 picks up
   0.450 s  relay 81-1 trips
   0.510 s  relay 81-1 sheds shredder, 2.500 MW
   0.510 s  carrier stops with shredder, 0.500 MW
   0.740 s  lowest frequency, 58.51 Hz
   7.130 s  relay 63-1 picks up
  30.000 s  run ends at 59.11 Hz and 63.8 bar

Timeline: timing
   0.000 s  grid lost while importing 4.000 MW
   0.935 s  lowest frequency, 59.30 Hz
  14.795 s  relay 63-1 picks up
  30.000 s  run ends at 59.49 Hz and 65.2 bar
