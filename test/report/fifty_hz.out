Table "installed"
  Stage      Below    Delay  Breaker  Sheds
  81-1   49.775 Hz  2000 ms    60 ms  vinasse pumps, irrigation
  81-2    48.60 Hz   100 ms    60 ms  mill tandem
  81-3    48.00 Hz   100 ms    60 ms  shredder, cane knives

This table survives 3 of 3 scenarios, with a disruption of 133.400.

Extremes
  Case         Trip  Min Hz  Max Hz  End Hz  Min bar  Shed MW  Result
  wet bagasse  -      49.71   50.00   49.80     66.0    0.000  survives
  wet bagasse  TG1    47.88   50.07   49.79     66.8   11.400  survives
  wet bagasse  TG2    48.57   50.00   49.59     66.8    5.900  survives

Timeline: wet bagasse
   0.000 s  grid lost while importing 3.300 MW
   0.530 s  relay 81-1 picks up
   0.955 s  lowest frequency, 49.71 Hz
   1.505 s  relay 81-1 resets
  30.000 s  run ends at 49.80 Hz and 66.0 bar

Timeline: wet bagasse, TG1 trips
   0.000 s  grid lost while importing 3.300 MW
   0.530 s  relay 81-1 picks up
   1.505 s  relay 81-1 resets
   5.005 s  TG1 trips
   5.020 s  relay 81-1 picks up
   5.360 s  relay 81-2 picks up
   5.460 s  relay 81-2 trips
   5.520 s  relay 81-2 sheds mill tandem, 4.800 MW
   5.645 s  relay 81-3 picks up
   5.745 s  relay 81-3 trips
   5.805 s  relay 81-3 sheds shredder, 3.700 MW
   5.805 s  relay 81-3 sheds cane knives, 1.800 MW
   5.805 s  lowest frequency, 47.88 Hz
   6.930 s  relay 81-1 resets
   7.390 s  highest frequency, 50.07 Hz
   7.965 s  relay 81-1 picks up
   9.965 s  relay 81-1 trips
  10.025 s  relay 81-1 sheds vinasse pumps, 1.100 MW
  10.025 s  relay 81-1 sheds irrigation, 0.000 MW
  30.000 s  run ends at 49.79 Hz and 68.8 bar

Timeline: wet bagasse, TG2 trips
   0.000 s  grid lost while importing 3.300 MW
   0.530 s  relay 81-1 picks up
   1.505 s  relay 81-1 resets
   5.005 s  TG2 trips
   5.030 s  relay 81-1 picks up
   6.015 s  relay 81-2 picks up
   6.115 s  relay 81-2 trips
   6.175 s  relay 81-2 sheds mill tandem, 4.800 MW
   6.175 s  lowest frequency, 48.57 Hz
   7.030 s  relay 81-1 trips
   7.090 s  relay 81-1 sheds vinasse pumps, 1.100 MW
   7.090 s  relay 81-1 sheds irrigation, 0.000 MW
  30.000 s  run ends at 49.59 Hz and 67.7 bar
