Table "installed"
  Stage      Below   Delay  Breaker  Sheds
  first   59.00 Hz  100 ms    50 ms  mill
  second  58.00 Hz  150 ms    50 ms  shredder, irrigation

This table survives 3 of 3 scenarios, with a disruption of 38.000.

Extremes
  Case   Trip  Min Hz  Max Hz  End Hz  Min bar  Shed MW  Result
  crush  -      59.53   60.00   59.71     60.0    0.000  survives
  crush  A      57.03   61.01   60.00     60.0    8.000  survives
  crush  B      58.36   60.00   59.28     60.0    3.000  survives

Timeline: crush
   0.000 s  grid lost while importing 2.000 MW
   0.980 s  lowest frequency, 59.53 Hz
  20.000 s  run ends at 59.71 Hz and 60.0 bar

Timeline: crush, A trips
   0.000 s  grid lost while importing 2.000 MW
   0.000 s  A trips
   0.125 s  relay first picks up
   0.225 s  relay first trips
   0.250 s  relay second picks up
   0.275 s  relay first sheds mill, 3.000 MW
   0.400 s  relay second trips
   0.450 s  relay second sheds shredder, 3.000 MW
   0.450 s  relay second sheds irrigation, 2.000 MW
   0.450 s  lowest frequency, 57.03 Hz
   2.140 s  highest frequency, 61.01 Hz
  20.000 s  run ends at 60.00 Hz and 60.1 bar

Timeline: crush, B trips
   0.000 s  grid lost while importing 2.000 MW
   0.000 s  B trips
   0.285 s  relay first picks up
   0.385 s  relay first trips
   0.435 s  relay first sheds mill, 3.000 MW
   0.815 s  lowest frequency, 58.36 Hz
  20.000 s  run ends at 59.28 Hz and 60.0 bar
