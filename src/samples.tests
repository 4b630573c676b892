// Varies the small mill by fragments of its text, for the tests that don't yet use its changes.
import ./small_mill
import ./study { Study }

// The edits that move the small mill to 50 Hz. Every setting is five sixths of what it was.
pub const at_50_hz: List<(Str, Str)> = [
  (`"limits"`, `"nominal_hz": 50, "limits"`),
  (`"min_hz": 56`, `"min_hz": 46.666666666667`),
  (`"max_hz": 63`, `"max_hz": 52.5`),
  (`"settled_min_hz": 58.5`, `"settled_min_hz": 48.75`),
  (`"settled_max_hz": 61.5`, `"settled_max_hz": 51.25`),
  (`"below_hz": 59`, `"below_hz": 49.166666666667`),
  (`"below_hz": 58`, `"below_hz": 48.333333333333`),
]

// The edit that gives the small mill a third stage, on the pressure. Its setting is the same number
// as the first stage's, so only the quantity tells the two apart.
pub const pressure_stage: (Str, Str) = (
  `150, "breaker_ms": 50}`,
  `150, "breaker_ms": 50}, {"name": "steam", "below_bar": 59, "delay_ms": 200, "breaker_ms": 100}`,
)

// The small mill's file, with the first text of each pair replaced by the second.
pub fn varied_text(edits: [(Str, Str)]) -> Text {
  var text: Text = small_mill.file
  for (from, to) in edits {
    if not text.contains(from) { panic("the edit changes nothing") }
    text = text.replace(from, to)
  }

  text
}

pub fn varied(edits: [(Str, Str)]) -> Study { study.parse(varied_text(edits)) }

// The varied small mill, in which the first load of each link stops with the second.
pub fn interlocked(links: [(Str, Str)], edits: [(Str, Str)] = []) -> Study {
  var text = varied_text(edits)
  for (follower, leader) in links {
    name = "\"name\": \"{follower}\""
    if not text.contains(name) { panic("the link changes nothing") }
    text = text.replace(name, "{name}, \"stops_with\": \"{leader}\"")
  }

  study.parse(text)
}

pub const ring: List<(Str, Str)> = [
  ("mill", "shredder"),
  ("shredder", "irrigation"),
  ("irrigation", "mill"),
]
