Tested 2 tables, and there are no others.

NO TESTED TABLE SURVIVES. This one came nearest
  Stage     Below   Delay  Breaker  Sheds
  81-1   59.00 Hz  100 ms    60 ms  shredder

This table FAILS 1 of 3 scenarios, with a disruption of 44.400.

Extremes
  Case        Trip  Min Hz  Max Hz  End Hz  Min bar  Shed MW  Result
  full crush  -      60.00   60.74   60.52     67.0    0.000  survives
  full crush  TG1    56.50   60.00   56.50     67.0    3.700  FAILS: underfrequency at 1.675 s
  full crush  TG2    58.89   60.00   59.98     67.0    3.700  survives

Timeline: full crush
   0.000 s  grid lost while exporting 7.200 MW
   0.955 s  highest frequency, 60.74 Hz
  30.000 s  run ends at 60.52 Hz and 69.1 bar

Timeline: full crush, TG1 trips
  0.000 s  grid lost while exporting 7.200 MW
  0.000 s  TG1 trips
  0.265 s  relay 81-1 picks up
  0.365 s  relay 81-1 trips
  0.425 s  relay 81-1 sheds shredder, 3.700 MW
  1.675 s  generators trip at 56.50 Hz and 67.3 bar

Timeline: full crush, TG2 trips
   0.000 s  grid lost while exporting 7.200 MW
   0.000 s  TG2 trips
   1.015 s  relay 81-1 picks up
   1.115 s  relay 81-1 trips
   1.175 s  relay 81-1 sheds shredder, 3.700 MW
   1.175 s  lowest frequency, 58.89 Hz
  30.000 s  run ends at 59.98 Hz and 70.6 bar
