Table "t"
  Stage      Below    Delay  Breaker  Sheds
  63-1   63.00 bar  2000 ms    60 ms  carrier

This table survives 1 of 1 scenario, with a disruption of 7.500.
That leaves out 1 trip of a case's only generator, which no table can survive.

Extremes
  Case  Trip  Min Hz  Max Hz  End Hz  Min bar  Shed MW  Result
  wet   -      59.30   60.00   59.76     62.8    2.000  survives
  wet   TG1        -       -       -        -        -  BLACKOUT: no generator is left

Timeline: wet
    0.000 s  grid lost while importing 4.000 MW
    0.935 s  lowest frequency, 59.30 Hz
   43.580 s  relay 63-1 picks up
   45.580 s  relay 63-1 trips
   45.640 s  relay 63-1 sheds carrier, 0.500 MW
   45.640 s  distillery stops with carrier, 1.500 MW
  120.000 s  run ends at 59.76 Hz and 66.7 bar
