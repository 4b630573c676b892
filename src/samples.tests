// A small mill with round numbers, which the tests of every module vary.
import ./study { Study }

pub const small_mill = """
  \{
    "duration_ms": 20000,
    "limits": \{"min_hz": 56, "max_hz": 63, "settled_min_hz": 58.5, "settled_max_hz": 61.5,
      "min_bar": 50},
    "boiler": \{"setpoint_bar": 60, "relief_bar": 66, "storage_kg_per_bar": 1000,
      "firing_lag_s": 20, "max_t_per_h": 200},
    "generators": [
      \{"name": "A", "rated_mva": 12.5, "inertia_s": 4, "max_mw": 10, "droop_percent": 4,
        "governor_lag_s": 0.2, "turbine_lag_s": 0.3, "steam_t_per_mwh": 5},
      \{"name": "B", "rated_mva": 10, "inertia_s": 3, "max_mw": 8, "droop_percent": 5,
        "governor_lag_s": 0.25, "turbine_lag_s": 0.4, "steam_t_per_mwh": 6}
    ],
    "loads": [
      \{"name": "pumps", "mw": 4, "essential": true, "speed_exponent": 0},
      \{"name": "mill", "mw": 3, "essential": false, "weight": 5, "speed_exponent": 0},
      \{"name": "shredder", "mw": 3, "essential": false, "weight": 2, "speed_exponent": 0},
      \{"name": "irrigation", "mw": 2, "essential": false, "speed_exponent": 0}
    ],
    "stages": [
      \{"name": "first", "below_hz": 59, "delay_ms": 100, "breaker_ms": 50},
      \{"name": "second", "below_hz": 58, "delay_ms": 150, "breaker_ms": 50}
    ],
    "cases": [
      \{"name": "crush", "generation_mw": \{"A": 6, "B": 4}, "process_steam_t_per_h": 36}
    ],
    "tables": [
      \{"name": "installed", "shed": \{"first": ["mill"], "second": ["shredder", "irrigation"]}}
    ]
  }
  """

// The edits that move the small mill to 50 Hz. Every setting is five sixths of what it was.
pub const at_50_hz: List<(Str, Str)> = [
  (`"limits"`, `"nominal_hz": 50, "limits"`),
  (`"min_hz": 56`, `"min_hz": 46.666666666667`),
  (`"max_hz": 63`, `"max_hz": 52.5`),
  (`"settled_min_hz": 58.5`, `"settled_min_hz": 48.75`),
  (`"settled_max_hz": 61.5`, `"settled_max_hz": 51.25`),
  (`"below_hz": 59`, `"below_hz": 49.166666666667`),
  (`"below_hz": 58`, `"below_hz": 48.333333333333`),
]

// The edit that gives the small mill a third stage, on the pressure. Its setting is the same number
// as the first stage's, so only the quantity tells the two apart.
pub const pressure_stage: (Str, Str) = (
  `150, "breaker_ms": 50}`,
  `150, "breaker_ms": 50}, {"name": "steam", "below_bar": 59, "delay_ms": 200, "breaker_ms": 100}`,
)

// The small mill's file, with the first text of each pair replaced by the second.
pub fn varied_text(edits: [(Str, Str)]) -> Text {
  var text: Text = small_mill
  for (from, to) in edits {
    if not text.contains(from) { panic("the edit changes nothing") }
    text = text.replace(from, to)
  }

  text
}

pub fn varied(edits: [(Str, Str)]) -> Study { study.parse(varied_text(edits)) }

// The varied small mill, in which the first load of each link stops with the second.
pub fn interlocked(links: [(Str, Str)], edits: [(Str, Str)] = []) -> Study {
  var text = varied_text(edits)
  for (follower, leader) in links {
    name = "\"name\": \"{follower}\""
    if not text.contains(name) { panic("the link changes nothing") }
    text = text.replace(name, "{name}, \"stops_with\": \"{leader}\"")
  }

  study.parse(text)
}

pub const ring: List<(Str, Str)> = [
  ("mill", "shredder"),
  ("shredder", "irrigation"),
  ("irrigation", "mill"),
]

pub fn is_near(actual: F64, expected: F64, tolerance: F64) -> Bool {
  (actual - expected).abs() <= tolerance
}
