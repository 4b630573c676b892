// A study, and how one is built from a file that has passed its checks.
part study_checks, study_file, study_spec

import json { Json }
import scan
import ./barred { BarredLoads }
import ./equipment { Amount, Boiler, Generator, Limits, Load, Megawatts, Milliseconds, Name }
import ./equipment { Positive, Quantity, Stage }
import ./interlock { Interlocks }
import ./shedding { Table }
import ./timing { Schedule }

pub data Invalid { message: Text }

// A table that the engineer entered, such as the one that is installed now.
pub data NamedTable { name: Text, table: Table }

// How the mill is running when it loses the grid. The lists line up with the study's.
pub data Case {
  name: Text,
  generation_mw: List<F64?>,  // None for a generator that is stopped.
  load_mw: List<Megawatts>,
  load_steam_t_per_h: List<F64>,  // A load takes this only if it's running.
  interlocks: Interlocks,
  process_steam_t_per_h: F64,
  boiler_max_t_per_h: F64,
}

pub type Study {
  pub readonly nominal_hz: Positive,
  pub readonly duration_ms: Milliseconds,
  pub readonly step_ms: Step,
  pub readonly generator_trip_ms: Milliseconds,
  pub readonly limits: Limits,
  pub readonly boiler: Boiler,
  pub readonly generators: List<Generator>,
  pub readonly loads: List<Load>,
  pub readonly barred: BarredLoads,
  pub readonly stages: List<Stage>,
  pub readonly cases: List<Case>,
  pub readonly tables: List<NamedTable>,
}
  claim every case in @cases { case.lines_up_with(@generators, @loads) }
  claim every case in @cases { case.interlocks.is_for(@loads, case.load_mw) }

  // Every essential load is barred, and so is one that would take an essential load with it.
  claim @barred.load_count() == @loads.size
  claim every at, load in @loads {
    if load.essential { @barred.has(at) }
  }
  claim every case in @cases { @barred.includes(case.interlocks.barred) }

  // The engineer's tables bar the same loads.
  claim every named in @tables { named.table.barred == @barred }

  // A run's last `settled_for_ms` comes after its generator has tripped, in whole steps too.
  claim @generator_trip_ms + @limits.settled_for_ms < @duration_ms
  claim @generator_trip_ms.ceil_div(@step_ms) * @step_ms + @limits.settled_for_ms
    < @duration_ms.ceil_div(@step_ms) * @step_ms

pub fn Study.schedule(self) -> Schedule { Schedule(@step_ms, @generator_trip_ms, @duration_ms) }

// The same study in steps of 1 ms, where none of its times is rounded.
pub fn Study.at_finest_step(self) -> Study {
  claim result.step_ms == 1 and identical(Study { ..result, step_ms: @step_ms }, self)

  Study { ..self, step_ms: 1 }
}

pub fn parse(text: Str) -> Study {
  // The essential marks, the relays' settings and the limits are those in the file.
  claim if succeeds {
    if json.decode_strict<StudyFile>(text) returns file {
      identical(result.loads, file.loads)
        and identical(result.limits, file.limits)
        and result.stages.size == file.stages.size
        and every at, entry in file.stages { entry.describes(result.stages[at]) }
    }
  }

  // So are the times, the nominal frequency, the boiler and the generators.
  claim if succeeds {
    if json.decode_strict<StudyFile>(text) returns file {
      result.duration_ms == file.duration_ms
        and result.step_ms == file.step_ms
        and result.generator_trip_ms == file.generator_trip_ms
        and identical(result.nominal_hz, file.nominal_hz)
        and identical(result.boiler, file.boiler)
        and identical(result.generators, file.generators)
    }
  }

  // No case or table is left out, and each has what was entered for it.
  claim if succeeds {
    if json.decode_strict<StudyFile>(text) returns file {
      result.tables.size == file.tables.size
        and result.cases.size == file.cases.size
        and (every at, entry in file.cases { result.cases[at].is_as_entered(file, entry) })
        and every at, entry in file.tables { result.tables[at].is_as_entered(file, entry) }
    }
  }

  file = json.decode_strict<StudyFile>(text) catch e { fail invalid_json(text, e) }
  check_file(file)
  stages = file.stages.map(entry => build_stage(entry))
  cases = file.cases.map(entry => build_case(file, entry))
  barred = BarredLoads.union(file.loads.size, cases.map(case => case.interlocks.barred))

  Study {
    nominal_hz: file.nominal_hz,
    duration_ms: file.duration_ms,
    step_ms: file.step_ms,
    generator_trip_ms: file.generator_trip_ms,
    limits: file.limits,
    boiler: file.boiler,
    generators: file.generators,
    loads: file.loads,
    barred,
    stages,
    cases,
    tables: file.tables.map(entry => read_table(file, stages, barred, entry)),
  }
}

fn build_stage(entry: StageEntry) -> Stage {
  claim entry.describes(result)

  (quantity, below) = entry.setting() else panic("a stage without exactly one setting is refused")
  Stage {
    name: entry.name,
    quantity,
    below,
    delay_ms: entry.delay_ms,
    breaker_ms: entry.breaker_ms,
  }
}

fn build_case(file: StudyFile, entry: CaseEntry) -> Case {
  proved require interlock.has_unique_names(file.loads)
  claim result.is_as_entered(file, entry)

  load_mw = file.loads.map(load => entry.mw_of(load))
  Case {
    name: entry.name,
    generation_mw: file.generators.map(generator => entry.generation_mw.get(generator.name)),
    load_mw,
    load_steam_t_per_h: file.loads.map(load => entry.steam_of(load)),
    interlocks: Interlocks(file.loads, load_mw),
    process_steam_t_per_h: entry.process_steam_t_per_h,
    boiler_max_t_per_h: entry.max_steam_of(file.boiler),
  }
}

// A table is checked as it is filled in, since it is `Table.assign` that refuses a barred load.
fn read_table(
  file: StudyFile,
  stages: [Stage],
  barred: BarredLoads,
  entry: TableEntry,
) -> NamedTable {
  proved require barred.load_count() == file.loads.size
  proved require stages.size == file.stages.size
    and every at, stage in stages { file.stages[at].describes(stage) }
  claim if succeeds {
    result.table.barred == barred and result.is_as_entered(file, entry)
  }

  place = "table \"{entry.name}\""
  var table = Table.empty(barred)
  for stage_name, load_names in entry.shed {
    stage = file.stages.find_where(stage => stage.name == stage_name)
      else fail Invalid { message: "{place}: no stage is named \"{stage_name}\"" }
    quantity = stages[stage].quantity
    for name in load_names {
      load = file.loads.find_where(load => load.name == name)
        else fail Invalid { message: "{place}: no load is named \"{name}\"" }
      check(table.stages_of[load].on(quantity) is none, "{place}: \"{name}\" is listed twice")
      table.assign(load, quantity, stage) catch shedding.Barred(e) {
        reason = if file.loads[load].essential {
          "is essential"
        } else {
          "would stop the essential load \"{file.loads[e.essential].name}\""
        }

        fail Invalid { message: "{place}: \"{name}\" {reason}, and can't be shed" }
      }
    }
  }

  NamedTable { name: entry.name, table }
}
