Table "installed"
  Stage     Below   Delay  Breaker  Sheds
  81-1   59.00 Hz  100 ms    60 ms  vinasse pumps, irrigation
  81-2   58.30 Hz  100 ms    60 ms  mill tandem
  81-3   57.60 Hz  100 ms    60 ms  shredder, cane knives

This table FAILS 1 of 6 scenarios, with a disruption of 170.800.

Extremes
  Case           Trip  Min Hz  Max Hz  End Hz  Min bar  Shed MW  Result
  levels off     -      59.65   60.00   59.77     66.5    0.000  survives
  levels off     TG1    57.49   60.36   59.73     67.0   11.400  survives
  levels off     TG2    58.34   60.00   58.94     66.8    1.100  survives
  still falling  -      59.65   60.00   59.77     66.4    0.000  FAILS: steam is running out
  still falling  TG1    57.49   60.36   59.73     67.0   11.400  survives
  still falling  TG2    58.34   60.00   58.94     66.8    1.100  survives

Timeline: levels off
   0.000 s  grid lost while importing 3.300 MW
   0.955 s  lowest frequency, 59.65 Hz
  30.000 s  run ends at 59.77 Hz and 66.5 bar

Timeline: levels off, TG1 trips
   0.000 s  grid lost while importing 3.300 MW
   0.000 s  TG1 trips
   0.210 s  relay 81-1 picks up
   0.310 s  relay 81-1 trips
   0.370 s  relay 81-2 picks up
   0.370 s  relay 81-1 sheds vinasse pumps, 1.100 MW
   0.370 s  relay 81-1 sheds irrigation, 0.000 MW
   0.470 s  relay 81-2 trips
   0.530 s  relay 81-2 sheds mill tandem, 4.800 MW
   0.650 s  relay 81-3 picks up
   0.750 s  relay 81-3 trips
   0.810 s  relay 81-3 sheds shredder, 3.700 MW
   0.810 s  relay 81-3 sheds cane knives, 1.800 MW
   0.810 s  lowest frequency, 57.49 Hz
   2.315 s  highest frequency, 60.36 Hz
  30.000 s  run ends at 59.73 Hz and 68.2 bar

Timeline: levels off, TG2 trips
   0.000 s  grid lost while importing 3.300 MW
   0.000 s  TG2 trips
   0.380 s  relay 81-1 picks up
   0.480 s  relay 81-1 trips
   0.540 s  relay 81-1 sheds vinasse pumps, 1.100 MW
   0.540 s  relay 81-1 sheds irrigation, 0.000 MW
   1.120 s  lowest frequency, 58.34 Hz
  30.000 s  run ends at 58.94 Hz and 66.8 bar

Timeline: still falling
   0.000 s  grid lost while importing 3.300 MW
   0.955 s  lowest frequency, 59.65 Hz
  30.000 s  run ends at 59.77 Hz and 66.4 bar

Timeline: still falling, TG1 trips
   0.000 s  grid lost while importing 3.300 MW
   0.000 s  TG1 trips
   0.210 s  relay 81-1 picks up
   0.310 s  relay 81-1 trips
   0.370 s  relay 81-2 picks up
   0.370 s  relay 81-1 sheds vinasse pumps, 1.100 MW
   0.370 s  relay 81-1 sheds irrigation, 0.000 MW
   0.470 s  relay 81-2 trips
   0.530 s  relay 81-2 sheds mill tandem, 4.800 MW
   0.650 s  relay 81-3 picks up
   0.750 s  relay 81-3 trips
   0.810 s  relay 81-3 sheds shredder, 3.700 MW
   0.810 s  relay 81-3 sheds cane knives, 1.800 MW
   0.810 s  lowest frequency, 57.49 Hz
   2.315 s  highest frequency, 60.36 Hz
  30.000 s  run ends at 59.73 Hz and 68.2 bar

Timeline: still falling, TG2 trips
   0.000 s  grid lost while importing 3.300 MW
   0.000 s  TG2 trips
   0.380 s  relay 81-1 picks up
   0.480 s  relay 81-1 trips
   0.540 s  relay 81-1 sheds vinasse pumps, 1.100 MW
   0.540 s  relay 81-1 sheds irrigation, 0.000 MW
   1.120 s  lowest frequency, 58.34 Hz
  30.000 s  run ends at 58.94 Hz and 66.8 bar
