Table "t"
  Stage     Below   Delay  Breaker  Sheds
  81-1   59.00 Hz  100 ms    60 ms  shredder, irrigation

This table survives 3 of 3 scenarios, with a disruption of 49.000.
That leaves out 3 trips of a case's only generator, which no table can survive.

Extremes
  Case         Trip  Min Hz  Max Hz  End Hz  Min bar  Shed MW  Result
  crush        -      58.70   60.52   60.02     66.9    9.000  survives
  crush        TG1        -       -       -        -        -  BLACKOUT: no generator is left
  no knives    -      58.68   60.10   59.71     66.9    6.500  survives
  no knives    TG1        -       -       -        -        -  BLACKOUT: no generator is left
  no shredder  -      58.69   60.00   59.47     66.8    4.000  survives
  no shredder  TG1        -       -       -        -        -  BLACKOUT: no generator is left

Timeline: crush
   0.000 s  grid lost while importing 9.000 MW
   0.395 s  relay 81-1 picks up
   0.495 s  relay 81-1 trips
   0.555 s  relay 81-1 sheds shredder, 2.500 MW
   0.555 s  relay 81-1 sheds irrigation, 2.500 MW
   0.555 s  knives stops with shredder, 2.000 MW
   0.555 s  distillery stops with irrigation, 1.500 MW
   0.555 s  carrier stops with knives, 0.500 MW
   0.555 s  lowest frequency, 58.70 Hz
   1.680 s  highest frequency, 60.52 Hz
  30.000 s  run ends at 60.02 Hz and 68.9 bar

Timeline: no knives
   0.000 s  grid lost while importing 9.000 MW
   0.375 s  relay 81-1 picks up
   0.475 s  relay 81-1 trips
   0.535 s  relay 81-1 sheds shredder, 2.500 MW
   0.535 s  relay 81-1 sheds irrigation, 2.500 MW
   0.535 s  distillery stops with irrigation, 1.500 MW
   0.535 s  lowest frequency, 58.68 Hz
   1.750 s  highest frequency, 60.10 Hz
  30.000 s  run ends at 59.71 Hz and 67.8 bar

Timeline: no shredder
   0.000 s  grid lost while importing 8.500 MW
   0.385 s  relay 81-1 picks up
   0.485 s  relay 81-1 trips
   0.545 s  relay 81-1 sheds shredder, 0.000 MW
   0.545 s  relay 81-1 sheds irrigation, 2.500 MW
   0.545 s  distillery stops with irrigation, 1.500 MW
   0.595 s  lowest frequency, 58.69 Hz
  30.000 s  run ends at 59.47 Hz and 66.9 bar
