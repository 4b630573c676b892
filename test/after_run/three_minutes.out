Table "proposed"
  Stage      Below    Delay  Breaker  Sheds
  81-1    59.00 Hz   100 ms    60 ms  irrigation
  81-2    58.30 Hz   100 ms    60 ms  distillery
  81-3    57.60 Hz   100 ms    60 ms  shredder
  63-1   63.00 bar  2000 ms    60 ms  distillery

This table survives 6 of 6 scenarios, with a disruption of 75.000.

Extremes
  Case         Trip  Min Hz  Max Hz  End Hz  Min bar  Shed MW  Result
  full crush   -      60.00   60.74   60.53     67.0    0.000  survives
  full crush   TG1    57.39   60.00   59.66     67.0    7.800  survives
  full crush   TG2    58.89   60.00   59.83     67.0    2.500  survives
  wet bagasse  -      59.65   60.00   59.85     62.9    1.600  survives
  wet bagasse  TG1    56.94   60.00   58.85     67.0    5.300  survives
  wet bagasse  TG2    58.21   60.00   59.04     67.0    1.600  survives

Timeline: full crush
    0.000 s  grid lost while exporting 7.200 MW
    0.955 s  highest frequency, 60.74 Hz
  180.000 s  run ends at 60.53 Hz and 69.4 bar

Timeline: full crush, TG1 trips
    0.000 s  grid lost while exporting 7.200 MW
    0.000 s  TG1 trips
    0.265 s  relay 81-1 picks up
    0.365 s  relay 81-1 trips
    0.425 s  relay 81-1 sheds irrigation, 2.500 MW
    0.480 s  relay 81-2 picks up
    0.580 s  relay 81-2 trips
    0.640 s  relay 81-2 sheds distillery, 1.600 MW
    0.870 s  relay 81-3 picks up
    0.970 s  relay 81-3 trips
    1.030 s  relay 81-3 sheds shredder, 3.700 MW
    1.030 s  lowest frequency, 57.39 Hz
  180.000 s  run ends at 59.66 Hz and 70.5 bar

Timeline: full crush, TG2 trips
    0.000 s  grid lost while exporting 7.200 MW
    0.000 s  TG2 trips
    1.015 s  relay 81-1 picks up
    1.115 s  relay 81-1 trips
    1.175 s  relay 81-1 sheds irrigation, 2.500 MW
    1.175 s  lowest frequency, 58.89 Hz
  180.000 s  run ends at 59.83 Hz and 70.0 bar

Timeline: wet bagasse
    0.000 s  grid lost while importing 3.300 MW
    0.955 s  lowest frequency, 59.65 Hz
  121.980 s  relay 63-1 picks up
  123.980 s  relay 63-1 trips
  124.040 s  relay 63-1 sheds distillery, 1.600 MW
  180.000 s  run ends at 59.85 Hz and 65.2 bar

Timeline: wet bagasse, TG1 trips
    0.000 s  grid lost while importing 3.300 MW
    0.000 s  TG1 trips
    0.210 s  relay 81-1 picks up
    0.310 s  relay 81-1 trips
    0.370 s  relay 81-2 picks up
    0.370 s  relay 81-1 sheds irrigation, 0.000 MW
    0.470 s  relay 81-2 trips
    0.530 s  relay 81-2 sheds distillery, 1.600 MW
    0.560 s  relay 81-3 picks up
    0.660 s  relay 81-3 trips
    0.720 s  relay 81-3 sheds shredder, 3.700 MW
    1.240 s  lowest frequency, 56.94 Hz
  180.000 s  run ends at 58.85 Hz and 69.0 bar

Timeline: wet bagasse, TG2 trips
    0.000 s  grid lost while importing 3.300 MW
    0.000 s  TG2 trips
    0.380 s  relay 81-1 picks up
    0.480 s  relay 81-1 trips
    0.540 s  relay 81-1 sheds irrigation, 0.000 MW
    0.860 s  relay 81-2 picks up
    0.960 s  relay 81-2 trips
    1.020 s  relay 81-2 sheds distillery, 1.600 MW
    1.020 s  lowest frequency, 58.21 Hz
  180.000 s  run ends at 59.04 Hz and 68.3 bar
