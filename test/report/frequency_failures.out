Table "installed"
  Stage     Below   Delay  Breaker  Sheds
  81-1   59.00 Hz  100 ms    60 ms  -
  81-2   58.30 Hz  100 ms    60 ms  -
  81-3   57.60 Hz  100 ms    60 ms  -

This table FAILS 3 of 3 scenarios, with a disruption of 0.000.
That leaves out 3 trips of a case's only generator, which no table can survive.

Extremes
  Case       Trip  Min Hz  Max Hz  End Hz  Min bar  Shed MW  Result
  exporting  -      60.00   63.00   63.00     67.0    0.000  FAILS: overfrequency at 0.945 s
  exporting  TG1        -       -       -        -        -  BLACKOUT: no generator is left
  short      -      57.16   60.00   57.16     67.0    0.000  FAILS: frequency hasn't settled in the band
  short      TG1        -       -       -        -        -  BLACKOUT: no generator is left
  nearly     -      58.53   60.00   58.53     67.0    0.000  FAILS: frequency is drifting out of the band
  nearly     TG1        -       -       -        -        -  BLACKOUT: no generator is left

Timeline: exporting
  0.000 s  grid lost while exporting 14.600 MW
  0.945 s  generators trip at 63.00 Hz and 67.1 bar

Timeline: short
   0.000 s  grid lost while importing 1.300 MW
  30.000 s  run ends at 57.16 Hz and 67.0 bar

Timeline: nearly
   0.000 s  grid lost while importing 0.620 MW
  30.000 s  run ends at 58.53 Hz and 67.0 bar
