// Refuses a study file whose parts don't agree with each other.
part of study

// This leaves out what the tables list, which `read_table` checks.
fn check_file(file: StudyFile) {
  check_names("generators", file.generators.map(generator => generator.name))
  check_names("loads", file.loads.map(load => load.name))
  check_names("stages", file.stages.map(stage => stage.name))
  check_names("cases", file.cases.map(entry => entry.name))
  check_names("tables", file.tables.map(entry => entry.name))
  check_limits(file)
  for load in file.loads { check_load(file, load) }
  for entry in file.stages { check_stage(file, entry) }
  check_times(file)
  check(not file.cases.is_empty(), "cases: there has to be at least one")
  for entry in file.cases { check_case(file, entry) }
  check_total_disruption(file)
}

fn check(holds: Bool, message: Str) {
  if not holds { fail Invalid { message } }
}

fn check_names(section: Str, names: [Name]) {
  claim if succeeds {
    every later in 0..names.size {
      every earlier in 0..later { names[earlier] != names[later] }
    }
  }

  for at, name in names {
    check(not names[..at].has(name), "{section}: two are named \"{name}\"")
  }
}

fn check_limits(file: StudyFile) {
  limits = file.limits
  check(
    limits.min_hz <= limits.settled_min_hz < file.nominal_hz
      and file.nominal_hz < limits.settled_max_hz <= limits.max_hz,
    "limits: needs min_hz <= settled_min_hz < nominal_hz < settled_max_hz <= max_hz",
  )
  check(limits.min_bar < file.boiler.setpoint_bar, "limits: min_bar must be below setpoint_bar")
}

fn check_load(file: StudyFile, load: Load) {
  place = "load \"{load.name}\""
  check(load.steam_t_per_h >= 0.0, "{place}: steam_t_per_h must be 0 or more")
  if load.stops_with is some(name) {
    check(name != load.name, "{place}: stops_with must name another load")
    check(file.loads.any(other => other.name == name), "{place}: no load is named \"{name}\"")
  }
}

fn check_stage(file: StudyFile, entry: StageEntry) {
  place = "stage \"{entry.name}\""
  (quantity, below) = entry.setting()
    else fail Invalid { message: "{place}: needs exactly one of below_hz and below_bar" }
  match quantity {
    :frequency => check(below < file.nominal_hz, "{place}: below_hz must be below nominal_hz")
    :pressure => check(
      file.limits.min_bar < below < file.boiler.setpoint_bar,
      "{place}: below_bar must be above min_bar and below setpoint_bar",
    )
  }
}

fn check_times(file: StudyFile) {
  check(
    file.generator_trip_ms + file.limits.settled_for_ms < file.duration_ms,
    "duration_ms must be more than generator_trip_ms plus settled_for_ms",
  )

  // Otherwise a trip could be rounded up to the last step, and be survived without being simulated.
  schedule = Schedule(file.step_ms, file.generator_trip_ms, file.duration_ms)
  trip_ms = schedule.trip_ms()
  check(
    trip_ms + file.limits.settled_for_ms < schedule.end_ms(),
    "generator_trip_ms is rounded up to {trip_ms}, so duration_ms must be more than that plus "
      + "settled_for_ms",
  )

  for generator in file.generators {
    check_step(file, "generator \"{generator.name}\"", generator.fastest_response_s())
  }
}

// A longer step would print numbers that come from the method and not from the mill.
fn check_step(file: StudyFile, part: Str, response_s: F64) {
  response_ms = response_s * 1000.0
  check(
    F64(file.step_ms) <= (response_ms + equipment.rounding) / 4.0,
    "{part} responds in {response_ms.to_fixed(1)} ms, and step_ms must be at most a quarter of that",
  )
}

fn check_case(file: StudyFile, entry: CaseEntry) {
  place = "case \"{entry.name}\""
  check(not entry.generation_mw.is_empty(), "{place}: no generator is running")

  var steam_t_per_h: F64 = entry.process_steam_t_per_h
  for name, mw in entry.generation_mw {
    generator = file.generators.first_where(generator => generator.name == name)
      else fail Invalid { message: "{place}: no generator is named \"{name}\"" }
    check(mw <= generator.max_mw, "{place}: \"{name}\" is above its max_mw of {generator.max_mw}")
    steam_t_per_h += mw * generator.steam_t_per_mwh
  }

  for name, _ in entry.load_mw {
    check(file.loads.any(load => load.name == name), "{place}: no load is named \"{name}\"")
  }

  for name, t_per_h in entry.load_steam_t_per_h {
    check(file.loads.any(load => load.name == name), "{place}: no load is named \"{name}\"")
    check(t_per_h >= 0.0, "{place}: load_steam_t_per_h of \"{name}\" must be 0 or more")
  }

  // Every run starts from a steady state, which the boiler has to be able to hold.
  boiler_max_t_per_h = entry.max_steam_of(file.boiler)
  check(
    steam_t_per_h <= boiler_max_t_per_h + equipment.rounding,
    "{place}: needs {steam_t_per_h.to_fixed(1)} t/h of steam before it loses the grid, "
      + "and the boiler makes at most {boiler_max_t_per_h}",
  )

  check_step(file, "{place}: the boiler", file.boiler.fastest_response_s(boiler_max_t_per_h))
  check_load_steam(file, place, entry)
}

// The loads' steam is part of the process steam, so shedding them can't free more than there is.
fn check_load_steam(file: StudyFile, place: Str, entry: CaseEntry) {
  var total = 0.0
  for load in file.loads {
    if entry.mw_of(load) != 0 { total += entry.steam_of(load) }
  }

  check(
    total <= entry.process_steam_t_per_h + equipment.rounding,
    "{place}: its running loads take {total.to_fixed(3)} t/h of steam, "
      + "which is more than its process_steam_t_per_h of {entry.process_steam_t_per_h}",
  )
}

// Disruptions are added up exactly, so the largest possible total has to fit.
fn check_total_disruption(file: StudyFile) {
  scenarios_per_case = F64(file.generators.size + 1)
  var total = 0.0
  for entry in file.cases {
    for load in file.loads {
      total += F64(entry.mw_of(load)) * F64(load.weight) * scenarios_per_case
    }
  }

  check(total <= 9e15, "loads: the weights are too large to add up")
}
