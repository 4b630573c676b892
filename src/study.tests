import ./small_mill { Change, add_last, below_bar, below_hz, generating, listing, no_shedding }
import ./small_mill { pressure_stage, set, set_json, stopped, unset, varied, varied_file }

fn file_refusal(text: Str) -> Text {
  _ = parse(text) catch Invalid(e) { return e.message }
  "accepted"
}

fn refusal(changes: [Change]) -> Text { file_refusal(varied_file(changes)) }

// The small mill's file with a slip in its text, for messages that give a line.
fn mistyped(right: Str, wrong: Str) -> Text {
  if small_mill.file.count(right) != 1 { panic("the slip has to be in just one place") }
  small_mill.file.replace(right, wrong)
}

test "a case lines up with the generators and the loads" {
  mill = varied([stopped("A"), generating("B", 0), set("cases.crush.load_mw.shredder", 1.25)])
  expect mill.cases[0].generation_mw == [none, 0.0]
  expect mill.cases[0].load_mw == [4, 3, 1.25, 2]
  expect mill.cases[0].boiler_max_t_per_h == 200.0
}

test "the defaults are those in the README" {
  mill = varied([unset("duration_ms"), unset("loads.*.speed_exponent")])
  expect mill.nominal_hz == 60.0 and mill.duration_ms == 30_000 and mill.step_ms == 5
  expect mill.generator_trip_ms == 0 and mill.limits.settled_for_ms == 2000
  load = mill.loads[0]
  expect load.weight == 1 and load.inertia_s == 0.0 and load.speed_exponent == 1
  expect mill.cases[0].load_steam_t_per_h == [0.0, 0.0, 0.0, 0.0]
}

test "a mistake in a value is reported with its line" {
  expect file_refusal(mistyped(`"inertia_s": 4`, `"inertia_s": 0`))
    == "line 8: generators[0].inertia_s: must be from 0.001 to 1000000"
  expect file_refusal(mistyped(`"mw": 4`, `"mw": -4`))
    == "line 14: loads[0].mw: must be 0 to 1000000"
  expect file_refusal(mistyped(`"mw": 4`, `"mw": 4.0001`))
    == "line 14: loads[0].mw: must have at most 3 digits after the point"
  expect file_refusal(mistyped(`"inertia_s": 4`, `"inertia_s": "NaN"`))
    == "line 8: generators[0].inertia_s: must be from 0.001 to 1000000"
  expect file_refusal(mistyped(`"relief_bar": 66`, `"relief_bar": 60`))
    == "line 5: boiler: relief_bar must be above setpoint_bar"
}

test "a load can't lose its essential mark by a slip" {
  expect file_refusal(mistyped(`"essential": true, `, ""))
    == "line 14: loads[0].essential: is needed"
  expect file_refusal(mistyped(`"essential": true`, `"esential": true`))
    == "loads[0].esential: line 14: esential isn't allowed here. Did you mean essential?"
  expect file_refusal(mistyped(`"essential": true`, `"essential": true, "essential": false`))
    == "line 14: loads[0].essential: appears twice"
}

test "names are unique, and a case uses only those that exist" {
  expect refusal([set("loads.mill.name", "pumps")]) == `loads: two are named "pumps"`
  expect refusal([stopped("B"), generating("C", 4)]) == `case "crush": no generator is named "C"`
  expect file_refusal(mistyped(`"A": 6, "B": 4`, `"A": 6, "A": 4`))
    == "line 24: cases[0].generation_mw.A: appears twice"
  expect refusal([set("cases.crush.load_mw.fan", 1)]) == `case "crush": no load is named "fan"`
}

test "a case has to start in a steady state" {
  expect refusal([stopped("A"), stopped("B")]) == `case "crush": no generator is running`
  expect refusal([generating("B", 8.1)]) == `case "crush": "B" is above its max_mw of 8`
  expect refusal([set("boiler.max_t_per_h", 90)]) == "accepted"
  expect refusal([set("cases.crush.boiler_max_t_per_h", 89)])
    == `case "crush": needs 90.0 t/h of steam before it loses the grid, `
      + "and the boiler makes at most 89"
}

test "limits and times have to make sense together" {
  expect refusal([set("limits.min_hz", 59)])
    == "limits: needs min_hz <= settled_min_hz < nominal_hz < settled_max_hz <= max_hz"
  expect refusal([set("limits.min_bar", 60)]) == "limits: min_bar must be below setpoint_bar"
  expect refusal([set("stages.first.below_hz", 60)])
    == `stage "first": below_hz must be below nominal_hz`
  expect refusal([set("generator_trip_ms", 18_000)])
    == "duration_ms must be more than generator_trip_ms plus settled_for_ms"
  expect refusal([set("step_ms", 50)]) == "accepted"
  expect refusal([set("step_ms", 51)])
    == `generator "A" responds in 200.0 ms, and step_ms must be at most a quarter of that`
  expect refusal([set("boiler.firing_lag_s", 0.01)])
    == `case "crush": the boiler responds in 10.0 ms, and step_ms must be at most a quarter of that`
  expect refusal([set("boiler.storage_kg_per_bar", 0.01)])
    == `case "crush": the boiler responds in 10.8 ms, and step_ms must be at most a quarter of that`
}

test "the longest step is the last that is accepted" {
  (change, longest_ms) = each(
    (set("generators.B.inertia_s", 3), 50),
    (set("generators.B.inertia_s", 1), 31),
    (set("generators.B.turbine_lag_s", 0.09), 22),
    (set("boiler.firing_lag_s", 0.1), 25),
    (set("boiler.storage_kg_per_bar", 0.05), 13),
  )
  expect varied([change, set("step_ms", longest_ms)]).step_ms == longest_ms
  expect varied([change, set("step_ms", longest_ms + 1)]) fails Invalid { .. }
}

test "a generator's trip can't be rounded up to the end of the run" {
  no_settling = set("limits.settled_for_ms", 0)
  expect refusal([no_settling, set("generator_trip_ms", 19_995)]) == "accepted"
  expect refusal([no_settling, set("generator_trip_ms", 19_996)])
    == "generator_trip_ms is rounded up to 20000, so duration_ms must be more than that plus "
      + "settled_for_ms"
}

test "weights whose total could overflow are refused" {
  huge_loads = List.filled_by(4000, at => {
    add_last(
      "loads",
      "\{\"name\": \"{at}\", \"mw\": 1000000, \"weight\": 1000000, \"essential\": false}",
    )
  })

  expect refusal(huge_loads) == "loads: the weights are too large to add up"
}

test "a table gives each load one frequency stage at most, and an essential load none" {
  table = varied([]).tables[0].table
  expect table.stages_of.map(stages => stages.frequency) == [none, 0, 1, 1]
  expect table.loads_of(1) == [2, 3] and table.listing_count() == 3
  expect refusal([listing("first", ["pumps"])])
    == `table "installed": "pumps" is essential, and can't be shed`
  expect refusal([listing("first", ["shredder"])])
    == `table "installed": "shredder" is listed twice`
  expect refusal([listing("first", ["fan"])]) == `table "installed": no load is named "fan"`
  expect refusal([unset("tables.installed.shed.first"), listing("third", ["mill"])])
    == `table "installed": no stage is named "third"`
}

test "a damaged file is read or refused, and never panics" (position: u16, new_byte: u8?) {
  var bytes = copy small_mill.file.bytes
  at = Int(position) % bytes.size
  if new_byte is some(byte) { bytes[at] = byte } else { bytes.truncate(at) }
  _ = parse(bytes.utf8_lossy()) catch Invalid(e) { expect not e.message.is_empty() }
}

test "a stage has one setting, and a pressure is between the limit and the setpoint" {
  stages = varied(below_bar("first", 55.5)).stages
  expect stages.map(stage => (stage.quantity, stage.below))
    == [(:pressure, 55.5), (:frequency, 58.0)]

  no_hz = unset("stages.first.below_hz")
  wrong_settings: List<List<Change>> = [
    [no_hz],
    [set("stages.first.below_bar", 55)],
    [no_hz, set_json("stages.first.below_bar", "null")],
  ]
  for settings in wrong_settings {
    expect refusal(settings) == `stage "first": needs exactly one of below_hz and below_bar`
  }

  for bar in [50.001, 59.999] { expect refusal(below_bar("first", bar)) == "accepted" }

  for bar in ["50", "60", "0", "-1", "1e7", `"NaN"`] {
    expect refusal([no_hz, set_json("stages.first.below_bar", bar)])
      == `stage "first": below_bar must be above min_bar and below setpoint_bar`
  }
}

test "a case overrides a load's steam by name" {
  mill = varied([
    set("loads.mill.steam_t_per_h", 7),
    set("loads.shredder.steam_t_per_h", 7),
    set("cases.crush.load_steam_t_per_h.irrigation", 2.5),
    set("cases.crush.load_steam_t_per_h.mill", 0),
  ])
  expect mill.cases[0].load_steam_t_per_h == [0.0, 0.0, 7.0, 2.5]
  expect refusal([set("cases.crush.load_steam_t_per_h.fan", 1)])
    == `case "crush": no load is named "fan"`
}

test "a load's steam is never negative" {
  steam = each("-0.001", `"NaN"`)
  expect refusal([set_json("loads.mill.steam_t_per_h", steam)])
    == `load "mill": steam_t_per_h must be 0 or more`
  expect refusal([set_json("cases.crush.load_steam_t_per_h.mill", steam)])
    == `case "crush": load_steam_t_per_h of "mill" must be 0 or more`
}

test "the running loads' steam may add up to the process steam, but no more" {
  process = "cases.crush.process_steam_t_per_h"
  steam = set_json("cases.crush.load_steam_t_per_h", `{"pumps": 0.1, "mill": 0.2}`)
  expect refusal([steam, set(process, 0.3)]) == "accepted"
  expect refusal([steam, set(process, 0.299)])
    == `case "crush": its running loads take 0.300 t/h of steam, `
      + "which is more than its process_steam_t_per_h of 0.299"
  expect refusal([steam, set(process, 0.1), set("cases.crush.load_mw.mill", 0)]) == "accepted"
}

test "a load may be on one stage of each kind, unless it is essential" {
  on_both = [pressure_stage, listing("steam", ["mill"])]
  table = varied(on_both).tables[0].table
  expect table.loads_of(0) == [1] and table.loads_of(2) == [1] and table.listing_count() == 4
  (mistake, reason): (List<Change>, Str) = each(
    (below_bar("first", 55), `"mill" is listed twice`),
    ([listing("steam", ["mill", "mill"])], `"mill" is listed twice`),
    ([listing("second", ["mill", "shredder", "irrigation"])], `"mill" is listed twice`),
    ([listing("steam", ["pumps"])], `"pumps" is essential, and can't be shed`),
  )
  expect refusal(on_both + mistake) == "table \"installed\": {reason}"
}

fn link(follower: Str, leader: Str) -> Change { set("loads.{follower}.stops_with", leader) }

test "stops_with names another load, even on a load that never runs" {
  power: List<Change> = each([], [set("loads.mill.mw", 0), set("loads.shredder.mw", 0)])
  expect refusal(power + [link("mill", "irrigation")]) == "accepted"
  expect refusal(power + [link("mill", "mill")]) == `load "mill": stops_with must name another load`
  for unknown in ["fan", "", "Shredder", "first"] {
    expect refusal(power + [link("mill", unknown)])
      == "load \"mill\": no load is named \"{unknown}\""
  }
}

test "a table can't list a load that would take an essential one with it" {
  mill_unlisted = listing("first", [])
  expect refusal([link("pumps", "mill")])
    == `table "installed": "mill" would stop the essential load "pumps", and can't be shed`
  expect refusal([link("pumps", "mill"), link("mill", "irrigation"), mill_unlisted])
    == `table "installed": "irrigation" would stop the essential load "pumps", and can't be shed`
  expect refusal([link("pumps", "mill"), link("mill", "pumps"), mill_unlisted]) == "accepted"
  expect refusal([link("mill", "pumps")]) == "accepted"
}

test "a load is barred only if its whole chain to an essential load runs in one case" {
  (crush_load_mw, night_load_mw, is_barred) = each(
    (`{"irrigation": 0}`, `{"pumps": 0}`, [true, true, false, false]),
    (`{"mill": 0}`, `{"pumps": 0}`, [true, false, false, false]),
    (`{"mill": 0}`, `{}`, [true, true, false, true]),
  )
  mill = varied([
    no_shedding,
    link("pumps", "mill"),
    link("mill", "irrigation"),
    add_last("cases", `{"name": "night", "generation_mw": {"A": 6}, "process_steam_t_per_h": 0}`),
    set_json("cases.crush.load_mw", crush_load_mw),
    set_json("cases.night.load_mw", night_load_mw),
  ])
  expect List.filled_by(4, load => mill.barred.has(load)) == is_barred
}
