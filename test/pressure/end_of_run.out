Table "t"
  Stage      Below     Delay  Breaker  Sheds
  81-1    59.00 Hz    100 ms    60 ms  irrigation
  63-1   65.80 bar  60000 ms    60 ms  irrigation

This table FAILS 2 of 3 scenarios, with a disruption of 2.500.
That leaves out 3 trips of a case's only generator, which no table can survive.

Extremes
  Case    Trip  Min Hz  Max Hz  End Hz  Min bar  Shed MW  Result
  gone    -      58.55   60.00   59.17     64.0    2.500  survives
  gone    TG1        -       -       -        -        -  BLACKOUT: no generator is left
  timing  -      59.26   60.00   59.49     65.2    0.000  FAILS: a stage is still timing at the end
  timing  TG1        -       -       -        -        -  BLACKOUT: no generator is left
  later   -      59.52   60.00   59.67     65.8    0.000  FAILS: a stage will pick up after the end
  later   TG1        -       -       -        -        -  BLACKOUT: no generator is left

Timeline: gone
   0.000 s  grid lost while importing 9.000 MW
   0.345 s  relay 81-1 picks up
   0.445 s  relay 81-1 trips
   0.505 s  relay 81-1 sheds irrigation, 2.500 MW
   0.700 s  lowest frequency, 58.55 Hz
   7.760 s  relay 63-1 picks up
  30.000 s  run ends at 59.17 Hz and 64.0 bar

Timeline: timing
   0.000 s  grid lost while importing 4.000 MW
   0.865 s  lowest frequency, 59.26 Hz
  14.750 s  relay 63-1 picks up
  30.000 s  run ends at 59.49 Hz and 65.2 bar

Timeline: later
   0.000 s  grid lost while importing 2.600 MW
   0.865 s  lowest frequency, 59.52 Hz
  30.000 s  run ends at 59.67 Hz and 65.8 bar
