{
  "nominal_hz": 50,
  "duration_ms": 30000,
  "limits": {"min_hz": 47, "max_hz": 52.5, "settled_min_hz": 48.75, "settled_max_hz": 51.25, "min_bar": 58},
  "boiler": {"setpoint_bar": 67, "relief_bar": 71, "storage_kg_per_bar": 120, "firing_lag_s": 60, "max_t_per_h": 250},
  "generators": [
    {"name": "TG1", "rated_mva": 25, "inertia_s": 3.5, "max_mw": 20, "droop_percent": 4, "governor_lag_s": 0.2, "turbine_lag_s": 0.3, "steam_t_per_mwh": 5.6},
    {"name": "TG2", "rated_mva": 18.75, "inertia_s": 3.2, "max_mw": 15, "droop_percent": 4, "governor_lag_s": 0.25, "turbine_lag_s": 0.35, "steam_t_per_mwh": 6.2}
  ],
  "loads": [
    {"name": "feed pumps", "mw": 2.2, "essential": true, "inertia_s": 0.3, "speed_exponent": 3},
    {"name": "boiler fans", "mw": 2.6, "essential": true, "inertia_s": 2.5, "speed_exponent": 3},
    {"name": "controls", "mw": 0.6, "essential": true, "speed_exponent": 0},
    {"name": "mill tandem", "mw": 4.8, "essential": false, "weight": 10, "speed_exponent": 0},
    {"name": "shredder", "mw": 3.7, "essential": false, "weight": 6, "inertia_s": 3},
    {"name": "cane knives", "mw": 1.8, "essential": false, "weight": 6, "inertia_s": 2},
    {"name": "centrifuges", "mw": 1.9, "essential": false, "weight": 8, "speed_exponent": 0},
    {"name": "distillery", "mw": 1.6, "essential": false, "weight": 4, "inertia_s": 0.3},
    {"name": "vinasse pumps", "mw": 1.1, "essential": false, "weight": 2, "speed_exponent": 3},
    {"name": "irrigation", "mw": 2.5, "essential": false, "weight": 1, "speed_exponent": 3}
  ],
  "stages": [
    {"name": "81-1", "below_hz": 49.775, "delay_ms": 2000, "breaker_ms": 60},
    {"name": "81-2", "below_hz": 48.6, "delay_ms": 100, "breaker_ms": 60},
    {"name": "81-3", "below_hz": 48, "delay_ms": 100, "breaker_ms": 60}
  ],
  "cases": [
    {"name": "wet bagasse", "generation_mw": {"TG1": 10, "TG2": 7}, "process_steam_t_per_h": 40, "load_mw": {"irrigation": 0}, "boiler_max_t_per_h": 165}
  ],
  "tables": [
    {"name": "installed", "shed": {"81-1": ["irrigation", "vinasse pumps"], "81-2": ["mill tandem"], "81-3": ["shredder", "cane knives"]}}
  ],
  "generator_trip_ms": 5001
}
