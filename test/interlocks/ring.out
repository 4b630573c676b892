Table "t"
  Stage     Below   Delay  Breaker  Sheds
  81-1   59.00 Hz  100 ms    60 ms  knives
  81-2   59.00 Hz  100 ms    60 ms  shredder, irrigation

This table survives 1 of 1 scenario, with a disruption of 19.500.
That leaves out 1 trip of a case's only generator, which no table can survive.

Extremes
  Case   Trip  Min Hz  Max Hz  End Hz  Min bar  Shed MW  Result
  crush  -      58.70   60.18   59.75     66.1    7.000  survives
  crush  TG1        -       -       -        -        -  BLACKOUT: no generator is left

Timeline: crush
   0.000 s  grid lost while importing 9.000 MW
   0.395 s  relay 81-1 picks up
   0.395 s  relay 81-2 picks up
   0.495 s  relay 81-1 trips
   0.495 s  relay 81-2 trips
   0.555 s  relay 81-1 sheds knives, 2.000 MW
   0.555 s  shredder stops with knives, 2.500 MW
   0.555 s  relay 81-2 sheds irrigation, 2.500 MW
   0.555 s  lowest frequency, 58.70 Hz
   1.740 s  highest frequency, 60.18 Hz
  30.000 s  run ends at 59.75 Hz and 66.1 bar
