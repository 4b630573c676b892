Table "proposed"
  Stage      Below    Delay  Breaker  Sheds
  81-1    59.00 Hz   100 ms    60 ms  distillery, irrigation
  81-2    58.30 Hz   100 ms    60 ms  mill tandem
  81-3    57.60 Hz   100 ms    60 ms  shredder
  63-1   63.00 bar  2000 ms    60 ms  -

This table FAILS 1 of 3 scenarios, with a disruption of 42.700.

Extremes
  Case      Trip  Min Hz  Max Hz  End Hz  Min bar  Shed MW  Result
  balanced  -      60.00   60.00   60.00     67.0    0.000  survives
  balanced  TG1    56.83   60.00   58.48     67.0    6.200  FAILS: frequency hasn't settled in the band
  balanced  TG2    60.00   60.00   60.00     67.0    0.000  survives

Timeline: balanced
   0.000 s  grid lost with no power crossing the tie
  30.000 s  run ends at 60.00 Hz and 67.0 bar

Timeline: balanced, TG1 trips
   0.000 s  grid lost with no power crossing the tie
   0.000 s  TG1 trips
   0.170 s  relay 81-1 picks up
   0.270 s  relay 81-1 trips
   0.295 s  relay 81-2 picks up
   0.330 s  relay 81-1 sheds distillery, 0.000 MW
   0.330 s  relay 81-1 sheds irrigation, 0.500 MW
   0.395 s  relay 81-2 trips
   0.430 s  relay 81-3 picks up
   0.455 s  relay 81-2 sheds mill tandem, 2.000 MW
   0.530 s  relay 81-3 trips
   0.590 s  relay 81-3 sheds shredder, 3.700 MW
   0.840 s  lowest frequency, 56.83 Hz
  30.000 s  run ends at 58.48 Hz and 68.6 bar

Timeline: balanced, TG2 trips
   0.000 s  grid lost with no power crossing the tie
   0.000 s  TG2 trips
  30.000 s  run ends at 60.00 Hz and 67.0 bar
