{
  "limits": {"min_hz": 56.5, "max_hz": 63, "settled_min_hz": 58.5, "settled_max_hz": 61.5,
    "min_bar": 58},
  "boiler": {"setpoint_bar": 67, "relief_bar": 71, "storage_kg_per_bar": 60, "firing_lag_s": 30,
    "max_t_per_h": 200},
  "generators": [
    {"name": "TG1", "rated_mva": 25, "inertia_s": 3.5, "max_mw": 20, "droop_percent": 4,
     "governor_lag_s": 0.2, "turbine_lag_s": 0.3, "steam_t_per_mwh": 6}
  ],
  "loads": [
    {"name": "auxiliaries", "mw": 6, "essential": true},
    {"name": "knives", "mw": 2, "essential": false, "weight": 6, "inertia_s": 2,
     "stops_with": "irrigation"},
    {"name": "shredder", "mw": 2.5, "essential": false, "weight": 2, "inertia_s": 3},
    {"name": "distillery", "mw": 1.5, "essential": false, "weight": 4, "steam_t_per_h": 25},
    {"name": "irrigation", "mw": 2.5, "essential": false}
  ],
  "stages": [
    {"name": "81-1", "below_hz": 59, "delay_ms": 100, "breaker_ms": 60}
  ],
  "cases": [
    {"name": "peak", "generation_mw": {"TG1": 17}, "process_steam_t_per_h": 45,
     "load_mw": {"auxiliaries": 13}}
  ],
  "tables": [
    {"name": "t", "shed": {"81-1": ["irrigation"]}}
  ]
}
