// Reads a study file, and checks that its parts agree with each other.
import json { Json }
import scan
import ./equipment { Amount, Boiler, Generator, Limits, Load, Megawatts, Milliseconds, Name }
import ./equipment { Positive, Quantity, Stage }
import ./interlock { Interlocks }
import ./shedding { Table }
import ./timing { Schedule }

pub data Invalid { message: Text }

type Step = Int where 1 <= it <= 100

data StudyFile is Json {
  nominal_hz: Positive = 60.0,
  duration_ms: Milliseconds = 30_000,
  step_ms: Step = 5,
  generator_trip_ms: Milliseconds = 0,
  limits: Limits,
  boiler: Boiler,
  generators: List<Generator>,
  loads: List<Load>,
  stages: List<StageEntry>,
  cases: List<CaseEntry>,
  tables: List<TableEntry> = [],
}

data StageEntry is Json {
  name: Name,
  below_hz: Positive? = none,
  below_bar: F64? = none,
  delay_ms: Milliseconds,
  breaker_ms: Milliseconds,
}

// Whether it gives the stage's times, and a setting for just the quantity that the stage reads.
spec fn StageEntry.describes(self, stage: Stage) -> Bool {
  @name == stage.name
    and @delay_ms == stage.delay_ms
    and @breaker_ms == stage.breaker_ms
    and match stage.quantity {
      :frequency => @below_bar is none and @below_hz is some(hz) and identical(stage.below, hz)
      :pressure => @below_hz is none and @below_bar is some(bar) and identical(stage.below, bar)
    }
}

data CaseEntry is Json {
  name: Name,
  generation_mw: Map<Text, Amount>,
  load_mw: Map<Text, Megawatts> = Map(),
  load_steam_t_per_h: Map<Text, F64> = Map(),
  process_steam_t_per_h: Amount,
  boiler_max_t_per_h: Positive? = none,
}

// `shed` gives the names of the loads for each stage's name.
data TableEntry is Json { name: Name, shed: Map<Text, List<Text>> }

// A table that the engineer entered, such as the one that is installed now.
pub data NamedTable { name: Text, table: Table }

// Whether it has every load that the entry lists, on the stage that lists it, and no other load.
spec fn NamedTable.is_as_entered(self, file: StudyFile, entry: TableEntry) -> Bool {
  @name == entry.name
    and has_only_listed(@table, file, entry)
    and every stage_name, load_names in entry.shed {
      every name in load_names { sheds(@table, file, stage_name, name) }
    }
}

spec fn has_only_listed(table: Table, file: StudyFile, entry: TableEntry) -> Bool {
  table.stages_of.size == file.loads.size and every at, load in file.loads {
    every quantity: Quantity {
      if table.stages_of[at].on(quantity) is some(stage) {
        stage < file.stages.size
          and (file.stages[stage].below_bar is not none) == (quantity is :pressure)
          and entry.shed.get(file.stages[stage].name) is some(names)
          and names.has(load.name)
      }
    }
  }
}

spec fn sheds(table: Table, file: StudyFile, stage_name: Str, load_name: Str) -> Bool {
  table.stages_of.size == file.loads.size and any at, load in file.loads {
    load.name == load_name and any position, stage in file.stages {
      stage.name == stage_name and table.stages_of[at].has(position)
    }
  }
}

// How the mill is running when it loses the grid. The lists line up with the study's.
pub data Case {
  name: Text,
  generation_mw: List<F64?>,  // None for a generator that is stopped.
  load_mw: List<Megawatts>,
  load_steam_t_per_h: List<F64>,  // A load takes this only if it's running.
  interlocks: Interlocks,
  process_steam_t_per_h: F64,
  boiler_max_t_per_h: F64,
}

pub spec fn Case.lines_up_with(self, generators: [Generator], loads: [Load]) -> Bool {
  @generation_mw.size == generators.size
    and @load_mw.size == loads.size
    and @load_steam_t_per_h.size == loads.size
}

spec fn Case.is_as_entered(self, file: StudyFile, entry: CaseEntry) -> Bool {
  @lines_up_with(file.generators, file.loads)
    and @interlocks.is_for(file.loads, @load_mw)
    and @name == entry.name
    and identical(@process_steam_t_per_h, entry.process_steam_t_per_h)
    and identical(@boiler_max_t_per_h, entry.boiler_max_t_per_h else file.boiler.max_t_per_h)
    and (every at, generator in file.generators {
      identical(@generation_mw[at], entry.generation_mw.get(generator.name))
    })
    and every at, load in file.loads {
      @load_mw[at] == (entry.load_mw.get(load.name) else load.mw)
        and identical(
          @load_steam_t_per_h[at],
          entry.load_steam_t_per_h.get(load.name) else load.steam_t_per_h,
        )
    }
}

pub type Study {
  pub readonly nominal_hz: Positive,
  pub readonly duration_ms: Milliseconds,
  pub readonly step_ms: Step,
  pub readonly generator_trip_ms: Milliseconds,
  pub readonly limits: Limits,
  pub readonly boiler: Boiler,
  pub readonly generators: List<Generator>,
  pub readonly loads: List<Load>,
  pub readonly is_vital: List<Bool>,  // The loads that no table may list.
  pub readonly stages: List<Stage>,
  pub readonly cases: List<Case>,
  pub readonly tables: List<NamedTable>,
}
  claim every case in @cases { case.lines_up_with(@generators, @loads) }
  claim every case in @cases { case.interlocks.is_for(@loads, case.load_mw) }

  // Every essential load is vital, and so is one that would take an essential load with it.
  claim @is_vital.size == @loads.size
  claim every at, load in @loads {
    if load.essential { @is_vital[at] }
  }
  claim every case in @cases {
    every at in 0..@loads.size {
      if case.interlocks.essential_behind[at] is not none { @is_vital[at] }
    }
  }

  // The engineer's tables carry those marks.
  claim every named in @tables { named.table.is_vital == @is_vital }

  // A run's last `settled_for_ms` comes after its generator has tripped, in whole steps too.
  claim @generator_trip_ms + @limits.settled_for_ms < @duration_ms
  claim @generator_trip_ms.ceil_div(@step_ms) * @step_ms + @limits.settled_for_ms
    < @duration_ms.ceil_div(@step_ms) * @step_ms

pub fn Study.schedule(self) -> Schedule { Schedule(@step_ms, @generator_trip_ms, @duration_ms) }

// The same study in steps of 1 ms, where none of its times is rounded.
pub fn Study.at_finest_step(self) -> Study {
  claim result.step_ms == 1 and identical(Study { ..result, step_ms: @step_ms }, self)

  Study { ..self, step_ms: 1 }
}

pub fn parse(text: Str) -> Study {
  // The essential marks, the relays' settings and the limits are those in the file.
  claim if succeeds {
    if json.decode_strict<StudyFile>(text) returns file {
      identical(result.loads, file.loads)
        and identical(result.limits, file.limits)
        and result.stages.size == file.stages.size
        and every at, entry in file.stages { entry.describes(result.stages[at]) }
    }
  }

  // So are the times, the nominal frequency, the boiler and the generators.
  claim if succeeds {
    if json.decode_strict<StudyFile>(text) returns file {
      result.duration_ms == file.duration_ms
        and result.step_ms == file.step_ms
        and result.generator_trip_ms == file.generator_trip_ms
        and identical(result.nominal_hz, file.nominal_hz)
        and identical(result.boiler, file.boiler)
        and identical(result.generators, file.generators)
    }
  }

  // No case or table is left out, and each has what was entered for it.
  claim if succeeds {
    if json.decode_strict<StudyFile>(text) returns file {
      result.tables.size == file.tables.size
        and result.cases.size == file.cases.size
        and (every at, entry in file.cases { result.cases[at].is_as_entered(file, entry) })
        and every at, entry in file.tables { result.tables[at].is_as_entered(file, entry) }
    }
  }

  file = json.decode_strict<StudyFile>(text) catch e { fail invalid_json(text, e) }
  check_names("generators", file.generators.map(generator => generator.name))
  check_names("loads", file.loads.map(load => load.name))
  check_names("stages", file.stages.map(stage => stage.name))
  check_names("cases", file.cases.map(entry => entry.name))
  check_names("tables", file.tables.map(entry => entry.name))
  check_limits(file)
  for load in file.loads { check_load(file, load) }
  stages = file.stages.map(entry => resolve_stage(file, entry))
  check_times(file)
  check(not file.cases.is_empty(), "cases: there has to be at least one")
  cases = file.cases.map(entry => resolve_case(file, entry))
  check_total_disruption(file.loads, cases)
  is_vital = List.filled_by(file.loads.size, load => essential_behind(cases, load) is not none)

  Study {
    nominal_hz: file.nominal_hz,
    duration_ms: file.duration_ms,
    step_ms: file.step_ms,
    generator_trip_ms: file.generator_trip_ms,
    limits: file.limits,
    boiler: file.boiler,
    generators: file.generators,
    loads: file.loads,
    is_vital,
    stages,
    cases,
    tables: file.tables.map(entry => resolve_table(file, stages, cases, is_vital, entry)),
  }
}

fn invalid_json(text: Str, e: json.Error) -> Invalid {
  message = if e.path.is_empty() { "{e.reason}" } else { "{e.path}: {e.reason}" }
  offset = e.offset else return Invalid { message }

  // Some of the library's reasons give the line already.
  line = "line {scan.position(text, offset).line}"
  Invalid { message: if message.contains(line) { message } else { "{line}: {message}" } }
}

fn check(holds: Bool, message: Str) {
  if not holds { fail Invalid { message } }
}

fn check_names(section: Str, names: [Name]) {
  claim if succeeds {
    every later in 0..names.size {
      every earlier in 0..later { names[earlier] != names[later] }
    }
  }

  for at, name in names {
    check(not names[..at].has(name), "{section}: two are named \"{name}\"")
  }
}

fn check_limits(file: StudyFile) {
  limits = file.limits
  check(
    limits.min_hz <= limits.settled_min_hz < file.nominal_hz
      and file.nominal_hz < limits.settled_max_hz <= limits.max_hz,
    "limits: needs min_hz <= settled_min_hz < nominal_hz < settled_max_hz <= max_hz",
  )
  check(limits.min_bar < file.boiler.setpoint_bar, "limits: min_bar must be below setpoint_bar")
}

fn check_load(file: StudyFile, load: Load) {
  place = "load \"{load.name}\""
  check(load.steam_t_per_h >= 0.0, "{place}: steam_t_per_h must be 0 or more")
  if load.stops_with is some(name) {
    check(name != load.name, "{place}: stops_with must name another load")
    check(file.loads.any(other => other.name == name), "{place}: no load is named \"{name}\"")
  }
}

fn check_times(file: StudyFile) {
  check(
    file.generator_trip_ms + file.limits.settled_for_ms < file.duration_ms,
    "duration_ms must be more than generator_trip_ms plus settled_for_ms",
  )

  // Otherwise a trip could be rounded up to the last step, and be survived without being simulated.
  schedule = Schedule(file.step_ms, file.generator_trip_ms, file.duration_ms)
  trip_ms = schedule.trip_ms()
  check(
    trip_ms + file.limits.settled_for_ms < schedule.end_ms(),
    "generator_trip_ms is rounded up to {trip_ms}, so duration_ms must be more than that plus "
      + "settled_for_ms",
  )

  for generator in file.generators {
    check_step(file, "generator \"{generator.name}\"", generator.fastest_response_s())
  }
}

// A longer step would print numbers that come from the method and not from the mill.
fn check_step(file: StudyFile, part: Str, response_s: F64) {
  response_ms = response_s * 1000.0
  check(
    F64(file.step_ms) <= (response_ms + equipment.rounding) / 4.0,
    "{part} responds in {response_ms.to_fixed(1)} ms, and step_ms must be at most a quarter of that",
  )
}

// Disruptions are added up exactly, so the largest possible total has to fit.
fn check_total_disruption(loads: [Load], cases: [Case]) {
  var total = 0.0
  for case in cases {
    scenarios = F64(case.generation_mw.size + 1)
    for at, load in loads {
      total += F64(case.load_mw[at]) * F64(load.weight) * scenarios
    }
  }

  check(total <= 9e15, "loads: the weights are too large to add up")
}

fn resolve_stage(file: StudyFile, entry: StageEntry) -> Stage {
  claim if succeeds { entry.describes(result) }

  place = "stage \"{entry.name}\""
  (quantity, below) = match (entry.below_hz, entry.below_bar) {
    (some(hz), none) => {
      check(hz < file.nominal_hz, "{place}: below_hz must be below nominal_hz")
      (Quantity.frequency, F64(hz))
    }
    (none, some(bar)) => {
      check(
        file.limits.min_bar < bar < file.boiler.setpoint_bar,
        "{place}: below_bar must be above min_bar and below setpoint_bar",
      )
      (Quantity.pressure, bar)
    }
    else => fail Invalid { message: "{place}: needs exactly one of below_hz and below_bar" }
  }

  Stage {
    name: entry.name,
    quantity,
    below,
    delay_ms: entry.delay_ms,
    breaker_ms: entry.breaker_ms,
  }
}

fn resolve_case(file: StudyFile, entry: CaseEntry) -> Case {
  proved require interlock.has_unique_names(file.loads)
  claim if succeeds { result.is_as_entered(file, entry) }

  place = "case \"{entry.name}\""
  check(not entry.generation_mw.is_empty(), "{place}: no generator is running")

  var steam_t_per_h: F64 = entry.process_steam_t_per_h
  for name, mw in entry.generation_mw {
    generator = file.generators.first_where(generator => generator.name == name)
      else fail Invalid { message: "{place}: no generator is named \"{name}\"" }
    check(mw <= generator.max_mw, "{place}: \"{name}\" is above its max_mw of {generator.max_mw}")
    steam_t_per_h += mw * generator.steam_t_per_mwh
  }

  for name, _ in entry.load_mw {
    check(file.loads.any(load => load.name == name), "{place}: no load is named \"{name}\"")
  }

  for name, t_per_h in entry.load_steam_t_per_h {
    check(file.loads.any(load => load.name == name), "{place}: no load is named \"{name}\"")
    check(t_per_h >= 0.0, "{place}: load_steam_t_per_h of \"{name}\" must be 0 or more")
  }

  // Every run starts from a steady state, which the boiler has to be able to hold.
  boiler_max_t_per_h = entry.boiler_max_t_per_h else file.boiler.max_t_per_h
  check(
    steam_t_per_h <= boiler_max_t_per_h + equipment.rounding,
    "{place}: needs {steam_t_per_h.to_fixed(1)} t/h of steam before it loses the grid, "
      + "and the boiler makes at most {boiler_max_t_per_h}",
  )

  check_step(file, "{place}: the boiler", file.boiler.fastest_response_s(boiler_max_t_per_h))

  load_mw = file.loads.map(load => entry.load_mw.get(load.name) else load.mw)
  case = Case {
    name: entry.name,
    generation_mw: file.generators.map(generator => entry.generation_mw.get(generator.name)),
    load_mw,
    load_steam_t_per_h: file.loads.map(
      load => entry.load_steam_t_per_h.get(load.name) else load.steam_t_per_h
    ),
    interlocks: Interlocks(file.loads, load_mw),
    process_steam_t_per_h: entry.process_steam_t_per_h,
    boiler_max_t_per_h,
  }

  check_load_steam(place, case)
  case
}

// The loads' steam is part of the process steam, so shedding them can't free more than there is.
fn check_load_steam(place: Str, case: Case) {
  var total = 0.0
  for at, mw in case.load_mw {
    if mw != 0 { total += case.load_steam_t_per_h[at] }
  }

  check(
    total <= case.process_steam_t_per_h + equipment.rounding,
    "{place}: its running loads take {total.to_fixed(3)} t/h of steam, "
      + "which is more than its process_steam_t_per_h of {case.process_steam_t_per_h}",
  )
}

// An essential load that shedding this one would stop in some case.
fn essential_behind(cases: [Case], load: Size) -> Size? {
  for case in cases {
    if case.interlocks.essential_behind[load] is some(essential) { return essential }
  }

  none
}

fn why_vital(loads: [Load], cases: [Case], load: Size) -> Text {
  if loads[load].essential { return "is essential" }
  essential = essential_behind(cases, load) else panic("the load is vital")
  "would stop the essential load \"{loads[essential].name}\""
}

fn resolve_table(
  file: StudyFile,
  stages: [Stage],
  cases: [Case],
  is_vital: [Bool],
  entry: TableEntry,
) -> NamedTable {
  proved require is_vital.size == file.loads.size
  proved require stages.size == file.stages.size
    and every at, stage in stages { file.stages[at].describes(stage) }
  claim if succeeds {
    result.table.is_vital == is_vital and result.is_as_entered(file, entry)
  }

  place = "table \"{entry.name}\""
  var table = Table.empty(is_vital)
  for stage_name, load_names in entry.shed {
    stage = file.stages.find_where(stage => stage.name == stage_name)
      else fail Invalid { message: "{place}: no stage is named \"{stage_name}\"" }
    quantity = stages[stage].quantity
    for name in load_names {
      load = file.loads.find_where(load => load.name == name)
        else fail Invalid { message: "{place}: no load is named \"{name}\"" }
      check(table.stages_of[load].on(quantity) is none, "{place}: \"{name}\" is listed twice")
      table.assign(load, quantity, stage) catch shedding.VitalLoad(_) {
        reason = why_vital(file.loads, cases, load)
        fail Invalid { message: "{place}: \"{name}\" {reason}, and can't be shed" }
      }
    }
  }

  NamedTable { name: entry.name, table }
}
