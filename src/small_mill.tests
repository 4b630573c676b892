// A small mill with round numbers, which the tests of every module vary.
import json { Json, Tree }
import ./study { Study }

pub const file = """
  \{
    "duration_ms": 20000,
    "limits": \{"min_hz": 56, "max_hz": 63, "settled_min_hz": 58.5, "settled_max_hz": 61.5,
      "min_bar": 50},
    "boiler": \{"setpoint_bar": 60, "relief_bar": 66, "storage_kg_per_bar": 1000,
      "firing_lag_s": 20, "max_t_per_h": 200},
    "generators": [
      \{"name": "A", "rated_mva": 12.5, "inertia_s": 4, "max_mw": 10, "droop_percent": 4,
        "governor_lag_s": 0.2, "turbine_lag_s": 0.3, "steam_t_per_mwh": 5},
      \{"name": "B", "rated_mva": 10, "inertia_s": 3, "max_mw": 8, "droop_percent": 5,
        "governor_lag_s": 0.25, "turbine_lag_s": 0.4, "steam_t_per_mwh": 6}
    ],
    "loads": [
      \{"name": "pumps", "mw": 4, "essential": true, "speed_exponent": 0},
      \{"name": "mill", "mw": 3, "essential": false, "weight": 5, "speed_exponent": 0},
      \{"name": "shredder", "mw": 3, "essential": false, "weight": 2, "speed_exponent": 0},
      \{"name": "irrigation", "mw": 2, "essential": false, "speed_exponent": 0}
    ],
    "stages": [
      \{"name": "first", "below_hz": 59, "delay_ms": 100, "breaker_ms": 50},
      \{"name": "second", "below_hz": 58, "delay_ms": 150, "breaker_ms": 50}
    ],
    "cases": [
      \{"name": "crush", "generation_mw": \{"A": 6, "B": 4}, "process_steam_t_per_h": 36}
    ],
    "tables": [
      \{"name": "installed", "shed": \{"first": ["mill"], "second": ["shredder", "irrigation"]}}
    ]
  }
  """

// A change to the file. A path is names with dots between them, as in "loads.mill.mw". A list's
// item goes by its name, and * stands for all of them. Values are in JSON.
pub data Change { path: Text, action: Action }
pub type Action = set(Text) | unset | add_first(Text) | add_last(Text)

pub fn set<T: Json>(path: Str, value: T) -> Change { set_json(path, json.encode(value)) }
pub fn set_json(path: Str, value: Str) -> Change { Change { path, action: :set(value) } }
pub fn unset(path: Str) -> Change { Change { path, action: :unset } }
pub fn add_first(path: Str, item: Str) -> Change { Change { path, action: :add_first(item) } }
pub fn add_last(path: Str, item: Str) -> Change { Change { path, action: :add_last(item) } }

// What a generator makes in the one case.
pub fn generating<T: Json>(generator: Str, mw: T) -> Change {
  set("cases.crush.generation_mw.{generator}", mw)
}

pub fn stopped(generator: Str) -> Change { unset("cases.crush.generation_mw.{generator}") }

// Gives a generator's governor and turbine these lags, in seconds.
pub fn lags(generator: Str, governor_s: F64, turbine_s: F64) -> List<Change> {
  [
    set("generators.{generator}.governor_lag_s", governor_s),
    set("generators.{generator}.turbine_lag_s", turbine_s),
  ]
}

// These give a stage its setting, whichever quantity it read before.
pub fn below_hz<T: Json>(stage: Str, hz: T) -> List<Change> {
  [set("stages.{stage}.below_hz", hz), set_json("stages.{stage}.below_bar", "null")]
}

pub fn below_bar<T: Json>(stage: Str, bar: T) -> List<Change> {
  [set("stages.{stage}.below_bar", bar), set_json("stages.{stage}.below_hz", "null")]
}

// The loads that the installed table gives to a stage.
pub fn listing(stage: Str, loads: List<Text>) -> Change {
  set("tables.installed.shed.{stage}", loads)
}

pub const no_shedding = set_json("tables.installed.shed", `{}`)
pub const small_drum = set("boiler.storage_kg_per_bar", 30)

// Every setting is five sixths of what it was.
pub const at_50_hz: List<Change> = [
  set("nominal_hz", 50),
  set("limits.min_hz", 46.666666666667),
  set("limits.max_hz", 52.5),
  set("limits.settled_min_hz", 48.75),
  set("limits.settled_max_hz", 51.25),
  set("stages.first.below_hz", 49.166666666667),
  set("stages.second.below_hz", 48.333333333333),
]

// A third stage. Its setting is the same number as the first stage's, so only the quantity tells
// the two apart.
pub const pressure_stage =
  add_last("stages", `{"name": "steam", "below_bar": 59, "delay_ms": 200, "breaker_ms": 100}`)

// With nothing shed, this mill's pressure falls through 59 bar between 8 s and 20 s, and later
// recovers.
pub const irrigation_on_pressure: List<Change> = [
  small_drum,
  pressure_stage,
  listing("second", ["shredder"]),
  listing("steam", ["irrigation"]),
]

pub const ring: List<Change> = [
  set("loads.mill.stops_with", "shredder"),
  set("loads.shredder.stops_with", "irrigation"),
  set("loads.irrigation.stops_with", "mill"),
]

pub fn varied(changes: [Change]) -> Study { study.parse(varied_file(changes)) }

// The changes are made in order, so a later one overrides an earlier.
pub fn varied_file(changes: [Change]) -> Text {
  var tree = tree_of(file)
  for change in changes {
    apply(edit tree, change.path.split('.').list(), change.action)
  }

  tree.json()
}

fn tree_of(text: Str) -> Tree { Tree.read_json(text) else panic("a value isn't JSON") }

fn apply(edit tree: Tree, path: [Str], action: Action) {
  [name, ..] = path else {
    match action {
      :set(value) => tree = tree_of(value)
      :add_first(item) if edit tree is :list(items) => items.insert(0, tree_of(item))
      :add_last(item) if edit tree is :list(items) => items.push(tree_of(item))
      else => panic("the change doesn't suit its path")
    }

    return
  }

  if edit tree is :list(items) {
    if not items.any(item => is_named(item, name)) { panic("the path names no item") }
    for edit item in items {
      if is_named(item, name) { apply(edit item, path[1..], action) }
    }
  } else if action is :unset and path.size == 1 {
    _ = tree.remove(name) else panic("the path names no field")
  } else {
    if tree.get(name) is none { _ = tree.put(name, json.from_members([])) }
    _ = tree.edit_at([name], field => apply(edit field, path[1..], action))
      else panic("the path goes through a plain value")
  }
}

fn is_named(item: Tree, name: Str) -> Bool { name == "*" or item.at("name").as_text() == name }
