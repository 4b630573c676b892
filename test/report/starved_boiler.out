Table "installed"
  Stage     Below   Delay  Breaker  Sheds
  81-1   59.00 Hz  100 ms    60 ms  -
  81-2   58.30 Hz  100 ms    60 ms  -
  81-3   57.60 Hz  100 ms    60 ms  -

This table FAILS 1 of 1 scenario, with a disruption of 0.000.
That leaves out 1 trip of a case's only generator, which no table can survive.

Extremes
  Case     Trip  Min Hz  Max Hz  End Hz  Min bar  Shed MW  Result
  starved  -      56.50   60.00   56.50     53.7    0.000  FAILS: steam pressure lost at 4.825 s, underfrequency at 16.470 s
  starved  TG1        -       -       -        -        -  BLACKOUT: no generator is left

Timeline: starved
   0.000 s  grid lost while importing 6.700 MW
   4.825 s  steam pressure falls below 62.5 bar
  16.470 s  generators trip at 56.50 Hz and 53.7 bar
