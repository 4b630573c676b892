Table "installed"
  Stage     Below   Delay  Breaker  Sheds
  81-1   59.00 Hz  100 ms    60 ms  vinasse pumps, irrigation
  81-2   58.30 Hz  100 ms    60 ms  mill tandem
  81-3   57.60 Hz  100 ms    60 ms  shredder, cane knives

This table survives 6 of 6 scenarios, with a disruption of 109.800.

Extremes
  Case         Trip  Min Hz  Max Hz  End Hz  Min bar  Shed MW  Result
  full crush   -      59.68   60.50   60.46     67.0    0.000  survives
  full crush   TG1    58.01   60.03   59.97     67.0    8.400  survives
  full crush   TG2    58.89   60.06   59.93     67.0    3.600  survives
  wet bagasse  -      59.48   60.34   60.26     65.7    0.000  survives
  wet bagasse  TG1    57.63   60.00   59.65     67.0    5.900  survives
  wet bagasse  TG2    58.70   60.00   59.71     66.6    1.100  survives

Timeline: full crush
   0.000 s  grid lost while exporting 7.200 MW
  29.025 s  lowest frequency, 59.68 Hz
  29.885 s  highest frequency, 60.50 Hz
  30.000 s  run ends at 60.46 Hz and 69.2 bar

Timeline: full crush, TG1 trips
   0.000 s  grid lost while exporting 7.200 MW
   0.000 s  TG1 trips
   0.265 s  relay 81-1 picks up
   0.365 s  relay 81-1 trips
   0.425 s  relay 81-1 sheds vinasse pumps, 1.100 MW
   0.425 s  relay 81-1 sheds irrigation, 2.500 MW
   0.500 s  relay 81-2 picks up
   0.600 s  relay 81-2 trips
   0.660 s  relay 81-2 sheds mill tandem, 4.800 MW
   0.660 s  lowest frequency, 58.01 Hz
  29.695 s  highest frequency, 60.03 Hz
  30.000 s  run ends at 59.97 Hz and 71.0 bar

Timeline: full crush, TG2 trips
   0.000 s  grid lost while exporting 7.200 MW
   0.000 s  TG2 trips
   1.065 s  relay 81-1 picks up
   1.165 s  relay 81-1 trips
   1.225 s  relay 81-1 sheds vinasse pumps, 1.100 MW
   1.225 s  relay 81-1 sheds irrigation, 2.500 MW
   1.225 s  lowest frequency, 58.89 Hz
  29.165 s  highest frequency, 60.06 Hz
  30.000 s  run ends at 59.93 Hz and 70.5 bar

Timeline: wet bagasse
   0.000 s  grid lost while importing 3.300 MW
  12.100 s  highest frequency, 60.34 Hz
  14.535 s  lowest frequency, 59.48 Hz
  30.000 s  run ends at 60.26 Hz and 65.7 bar

Timeline: wet bagasse, TG1 trips
   0.000 s  grid lost while importing 3.300 MW
   0.000 s  TG1 trips
   0.215 s  relay 81-1 picks up
   0.315 s  relay 81-1 trips
   0.375 s  relay 81-1 sheds vinasse pumps, 1.100 MW
   0.375 s  relay 81-1 sheds irrigation, 0.000 MW
   0.390 s  relay 81-2 picks up
   0.490 s  relay 81-2 trips
   0.550 s  relay 81-2 sheds mill tandem, 4.800 MW
   0.975 s  lowest frequency, 57.63 Hz
  30.000 s  run ends at 59.65 Hz and 67.5 bar

Timeline: wet bagasse, TG2 trips
   0.000 s  grid lost while importing 3.300 MW
   0.000 s  TG2 trips
   0.435 s  relay 81-1 picks up
   0.535 s  relay 81-1 trips
   0.595 s  relay 81-1 sheds vinasse pumps, 1.100 MW
   0.595 s  relay 81-1 sheds irrigation, 0.000 MW
   0.960 s  lowest frequency, 58.70 Hz
  30.000 s  run ends at 59.71 Hz and 66.6 bar
