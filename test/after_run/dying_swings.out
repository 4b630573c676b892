Table "installed"
  Stage     Below   Delay  Breaker  Sheds
  81-1   59.00 Hz  100 ms    60 ms  vinasse pumps, irrigation
  81-2   58.30 Hz  100 ms    60 ms  mill tandem
  81-3   57.60 Hz  100 ms    60 ms  shredder, cane knives

This table survives 3 of 3 scenarios, with a disruption of 138.400.

Extremes
  Case  Trip  Min Hz  Max Hz  End Hz  Min bar  Shed MW  Result
  even  -      59.68   60.07   59.92     66.2    0.000  survives
  even  TG1    57.56   61.16   60.58     67.0   13.900  survives
  even  TG2    58.04   60.29   59.66     67.0    8.400  survives

Timeline: even
   0.000 s  grid lost while importing 2.800 MW
   0.980 s  lowest frequency, 59.68 Hz
   2.505 s  highest frequency, 60.07 Hz
  30.000 s  run ends at 59.92 Hz and 66.2 bar

Timeline: even, TG1 trips
   0.000 s  grid lost while importing 2.800 MW
   0.000 s  TG1 trips
   0.220 s  relay 81-1 picks up
   0.320 s  relay 81-1 trips
   0.380 s  relay 81-2 picks up
   0.380 s  relay 81-1 sheds vinasse pumps, 1.100 MW
   0.380 s  relay 81-1 sheds irrigation, 2.500 MW
   0.480 s  relay 81-2 trips
   0.540 s  relay 81-2 sheds mill tandem, 4.800 MW
   0.960 s  relay 81-3 picks up
   1.060 s  relay 81-3 trips
   1.120 s  relay 81-3 sheds shredder, 3.700 MW
   1.120 s  relay 81-3 sheds cane knives, 1.800 MW
   1.120 s  lowest frequency, 57.56 Hz
   2.885 s  highest frequency, 61.16 Hz
  30.000 s  run ends at 60.58 Hz and 70.2 bar

Timeline: even, TG2 trips
   0.000 s  grid lost while importing 2.800 MW
   0.000 s  TG2 trips
   0.295 s  relay 81-1 picks up
   0.395 s  relay 81-1 trips
   0.455 s  relay 81-1 sheds vinasse pumps, 1.100 MW
   0.455 s  relay 81-1 sheds irrigation, 2.500 MW
   0.565 s  relay 81-2 picks up
   0.665 s  relay 81-2 trips
   0.725 s  relay 81-2 sheds mill tandem, 4.800 MW
   0.750 s  lowest frequency, 58.04 Hz
   3.180 s  highest frequency, 60.29 Hz
  30.000 s  run ends at 59.66 Hz and 69.0 bar
