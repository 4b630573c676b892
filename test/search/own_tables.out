Tested 2 tables. There are others, which a larger --max-tables would try.
Your table "bare" FAILS 3 of 6 scenarios, with a disruption of 0.000.
Your table "installed" survives 6 of 6 scenarios, with a disruption of 142.800.

The least disruptive tested table that survives
  Stage     Below   Delay  Breaker  Sheds
  81-1   59.00 Hz  100 ms    60 ms  vinasse pumps, irrigation
  81-2   58.30 Hz  100 ms    60 ms  mill tandem
  81-3   57.60 Hz  100 ms    60 ms  shredder, cane knives

This table survives 6 of 6 scenarios, with a disruption of 142.800.

Extremes
  Case         Trip  Min Hz  Max Hz  End Hz  Min bar  Shed MW  Result
  full crush   -      60.00   60.74   60.52     67.0    0.000  survives
  full crush   TG1    57.99   60.00   59.76     67.0    8.400  survives
  full crush   TG2    58.89   60.00   59.97     67.0    3.600  survives
  wet bagasse  -      59.65   60.00   59.76     66.0    0.000  survives
  wet bagasse  TG1    57.49   60.36   59.75     67.0   11.400  survives
  wet bagasse  TG2    58.34   60.00   58.93     66.7    1.100  survives

Timeline: full crush
   0.000 s  grid lost while exporting 7.200 MW
   0.955 s  highest frequency, 60.74 Hz
  30.000 s  run ends at 60.52 Hz and 69.1 bar

Timeline: full crush, TG1 trips
   0.000 s  grid lost while exporting 7.200 MW
   0.000 s  TG1 trips
   0.265 s  relay 81-1 picks up
   0.365 s  relay 81-1 trips
   0.425 s  relay 81-1 sheds vinasse pumps, 1.100 MW
   0.425 s  relay 81-1 sheds irrigation, 2.500 MW
   0.490 s  relay 81-2 picks up
   0.590 s  relay 81-2 trips
   0.650 s  relay 81-2 sheds mill tandem, 4.800 MW
   0.650 s  lowest frequency, 57.99 Hz
  30.000 s  run ends at 59.76 Hz and 71.0 bar

Timeline: full crush, TG2 trips
   0.000 s  grid lost while exporting 7.200 MW
   0.000 s  TG2 trips
   1.015 s  relay 81-1 picks up
   1.115 s  relay 81-1 trips
   1.175 s  relay 81-1 sheds vinasse pumps, 1.100 MW
   1.175 s  relay 81-1 sheds irrigation, 2.500 MW
   1.175 s  lowest frequency, 58.89 Hz
  30.000 s  run ends at 59.97 Hz and 70.5 bar

Timeline: wet bagasse
   0.000 s  grid lost while importing 3.300 MW
   0.955 s  lowest frequency, 59.65 Hz
  30.000 s  run ends at 59.76 Hz and 66.0 bar

Timeline: wet bagasse, TG1 trips
   0.000 s  grid lost while importing 3.300 MW
   0.000 s  TG1 trips
   0.210 s  relay 81-1 picks up
   0.310 s  relay 81-1 trips
   0.370 s  relay 81-2 picks up
   0.370 s  relay 81-1 sheds vinasse pumps, 1.100 MW
   0.370 s  relay 81-1 sheds irrigation, 0.000 MW
   0.470 s  relay 81-2 trips
   0.530 s  relay 81-2 sheds mill tandem, 4.800 MW
   0.650 s  relay 81-3 picks up
   0.750 s  relay 81-3 trips
   0.810 s  relay 81-3 sheds shredder, 3.700 MW
   0.810 s  relay 81-3 sheds cane knives, 1.800 MW
   0.810 s  lowest frequency, 57.49 Hz
   2.310 s  highest frequency, 60.36 Hz
  30.000 s  run ends at 59.75 Hz and 69.3 bar

Timeline: wet bagasse, TG2 trips
   0.000 s  grid lost while importing 3.300 MW
   0.000 s  TG2 trips
   0.380 s  relay 81-1 picks up
   0.480 s  relay 81-1 trips
   0.540 s  relay 81-1 sheds vinasse pumps, 1.100 MW
   0.540 s  relay 81-1 sheds irrigation, 0.000 MW
   1.120 s  lowest frequency, 58.34 Hz
  30.000 s  run ends at 58.93 Hz and 66.7 bar
