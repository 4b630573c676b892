Table "installed"
  Stage     Below   Delay  Breaker  Sheds
  81-1   59.00 Hz  100 ms    60 ms  vinasse pumps, irrigation
  81-2   58.30 Hz  100 ms    60 ms  mill tandem
  81-3   57.60 Hz  100 ms    60 ms  shredder, cane knives

This table FAILS 1 of 6 scenarios, with a disruption of 109.800.

Extremes
  Case         Trip  Min Hz  Max Hz  End Hz  Min bar  Shed MW  Result
  full crush   -      59.70   60.48   60.46     67.0    0.000  survives
  full crush   TG1    58.01   60.00   59.96     67.0    8.400  survives
  full crush   TG2    58.89   60.02   59.96     67.0    3.600  survives
  wet bagasse  -      59.48   60.34   60.27     66.4    0.000  FAILS: steam is running out
  wet bagasse  TG1    57.63   60.00   59.65     67.0    5.900  survives
  wet bagasse  TG2    58.70   60.00   59.71     66.8    1.100  survives

Timeline: full crush
   0.000 s  grid lost while exporting 7.200 MW
  29.070 s  lowest frequency, 59.70 Hz
  29.925 s  highest frequency, 60.48 Hz
  30.000 s  run ends at 60.46 Hz and 67.9 bar

Timeline: full crush, TG1 trips
   0.000 s  grid lost while exporting 7.200 MW
   0.000 s  TG1 trips
   0.265 s  relay 81-1 picks up
   0.365 s  relay 81-1 trips
   0.425 s  relay 81-1 sheds vinasse pumps, 1.100 MW
   0.425 s  relay 81-1 sheds irrigation, 2.500 MW
   0.500 s  relay 81-2 picks up
   0.600 s  relay 81-2 trips
   0.660 s  relay 81-2 sheds mill tandem, 4.800 MW
   0.660 s  lowest frequency, 58.01 Hz
  30.000 s  run ends at 59.96 Hz and 68.8 bar

Timeline: full crush, TG2 trips
   0.000 s  grid lost while exporting 7.200 MW
   0.000 s  TG2 trips
   1.060 s  relay 81-1 picks up
   1.160 s  relay 81-1 trips
   1.220 s  relay 81-1 sheds vinasse pumps, 1.100 MW
   1.220 s  relay 81-1 sheds irrigation, 2.500 MW
   1.220 s  lowest frequency, 58.89 Hz
  29.550 s  highest frequency, 60.02 Hz
  30.000 s  run ends at 59.96 Hz and 68.4 bar

Timeline: wet bagasse
   0.000 s  grid lost while importing 3.300 MW
  13.740 s  highest frequency, 60.34 Hz
  14.535 s  lowest frequency, 59.48 Hz
  30.000 s  run ends at 60.27 Hz and 66.4 bar

Timeline: wet bagasse, TG1 trips
   0.000 s  grid lost while importing 3.300 MW
   0.000 s  TG1 trips
   0.215 s  relay 81-1 picks up
   0.315 s  relay 81-1 trips
   0.375 s  relay 81-1 sheds vinasse pumps, 1.100 MW
   0.375 s  relay 81-1 sheds irrigation, 0.000 MW
   0.390 s  relay 81-2 picks up
   0.490 s  relay 81-2 trips
   0.550 s  relay 81-2 sheds mill tandem, 4.800 MW
   0.975 s  lowest frequency, 57.63 Hz
  30.000 s  run ends at 59.65 Hz and 67.2 bar

Timeline: wet bagasse, TG2 trips
   0.000 s  grid lost while importing 3.300 MW
   0.000 s  TG2 trips
   0.435 s  relay 81-1 picks up
   0.535 s  relay 81-1 trips
   0.595 s  relay 81-1 sheds vinasse pumps, 1.100 MW
   0.595 s  relay 81-1 sheds irrigation, 0.000 MW
   0.960 s  lowest frequency, 58.70 Hz
  30.000 s  run ends at 59.71 Hz and 66.8 bar
