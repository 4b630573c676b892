Tested 16 tables, and there are no others.

The least disruptive tested table that survives
  Stage     Below   Delay  Breaker  Sheds
  81-1   59.00 Hz  100 ms    60 ms  mill tandem, irrigation

This table survives 3 of 3 scenarios, with a disruption of 101.000.

Extremes
  Case        Trip  Min Hz  Max Hz  End Hz  Min bar  Shed MW  Result
  full crush  -      60.00   60.74   60.52     67.0    0.000  survives
  full crush  TG1    58.21   60.00   59.60     67.0    7.300  survives
  full crush  TG2    58.89   60.52   60.39     67.0    7.300  survives

Timeline: full crush
   0.000 s  grid lost while exporting 7.200 MW
   0.955 s  highest frequency, 60.74 Hz
  30.000 s  run ends at 60.52 Hz and 69.1 bar

Timeline: full crush, TG1 trips
   0.000 s  grid lost while exporting 7.200 MW
   0.000 s  TG1 trips
   0.265 s  relay 81-1 picks up
   0.365 s  relay 81-1 trips
   0.425 s  relay 81-1 sheds mill tandem, 4.800 MW
   0.425 s  relay 81-1 sheds irrigation, 2.500 MW
   1.285 s  lowest frequency, 58.21 Hz
  30.000 s  run ends at 59.60 Hz and 71.0 bar

Timeline: full crush, TG2 trips
   0.000 s  grid lost while exporting 7.200 MW
   0.000 s  TG2 trips
   1.015 s  relay 81-1 picks up
   1.115 s  relay 81-1 trips
   1.175 s  relay 81-1 sheds mill tandem, 4.800 MW
   1.175 s  relay 81-1 sheds irrigation, 2.500 MW
   1.175 s  lowest frequency, 58.89 Hz
   2.835 s  highest frequency, 60.52 Hz
  30.000 s  run ends at 60.39 Hz and 71.0 bar
