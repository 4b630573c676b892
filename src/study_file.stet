// The shape of a study file, in which one item refers to another by its name.
part of study

type Step = Int where 1 <= it <= 100

data StudyFile is Json {
  nominal_hz: Positive = 60.0,
  duration_ms: Milliseconds = 30_000,
  step_ms: Step = 5,
  generator_trip_ms: Milliseconds = 0,
  limits: Limits,
  boiler: Boiler,
  generators: List<Generator>,
  loads: List<Load>,
  stages: List<StageEntry>,
  cases: List<CaseEntry>,
  tables: List<TableEntry> = [],
}

data StageEntry is Json {
  name: Name,
  below_hz: Positive? = none,
  below_bar: F64? = none,
  delay_ms: Milliseconds,
  breaker_ms: Milliseconds,
}

// What it reads, and its setting. This is none unless it gives exactly one of the two.
fn StageEntry.setting(self) -> (Quantity, F64)? {
  match (@below_hz, @below_bar) {
    (some(hz), none) => (Quantity.frequency, F64(hz))
    (none, some(bar)) => (Quantity.pressure, bar)
    else => none
  }
}

data CaseEntry is Json {
  name: Name,
  generation_mw: Map<Text, Amount>,
  load_mw: Map<Text, Megawatts> = Map(),
  load_steam_t_per_h: Map<Text, F64> = Map(),
  process_steam_t_per_h: Amount,
  boiler_max_t_per_h: Positive? = none,
}

// A case's own numbers take the place of the equipment's.
fn CaseEntry.mw_of(self, load: Load) -> Megawatts { @load_mw.get(load.name) else load.mw }

fn CaseEntry.steam_of(self, load: Load) -> F64 {
  @load_steam_t_per_h.get(load.name) else load.steam_t_per_h
}

fn CaseEntry.max_steam_of(self, boiler: Boiler) -> F64 {
  @boiler_max_t_per_h else boiler.max_t_per_h
}

// `shed` gives the names of the loads for each stage's name.
data TableEntry is Json { name: Name, shed: Map<Text, List<Text>> }

fn invalid_json(text: Str, e: json.Error) -> Invalid {
  message = if e.path.is_empty() { "{e.reason}" } else { "{e.path}: {e.reason}" }
  offset = e.offset else return Invalid { message }

  // Some of the library's reasons give the line already.
  line = "line {scan.position(text, offset).line}"
  Invalid { message: if message.contains(line) { message } else { "{line}: {message}" } }
}
