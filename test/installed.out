Table "installed"
  Stage      Below   Delay  Breaker  Sheds
  first   59.00 Hz  100 ms    50 ms  mill
  second  58.00 Hz  150 ms    50 ms  shredder, irrigation

This table survives 3 of 3 scenarios, with a disruption of 38.000.

Extremes
  Case   Trip  Min Hz  Max Hz  End Hz  Min bar  Shed MW  Result
  crush  -      59.53   60.00   59.71     60.0    0.000  survives
  crush  A      57.03   61.01   60.00     60.0    8.000  survives
  crush  B      58.36   60.00   59.28     60.0    3.000  survives
