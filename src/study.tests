import ./samples { interlocked, varied }
import ./small_mill

fn refusal(from: Str, to: Str) -> Text { refusal_of([(from, to)]) }

fn refusal_of(edits: [(Str, Str)]) -> Text {
  _ = varied(edits) catch Invalid(e) { return e.message }
  "accepted"
}

test "a case lines up with the generators and the loads" {
  mill = varied([(`{"A": 6, "B": 4}`, `{"B": 0}, "load_mw": {"shredder": 1.25}`)])
  expect mill.cases[0].generation_mw == [none, 0.0]
  expect mill.cases[0].load_mw == [4, 3, 1.25, 2]
  expect mill.cases[0].boiler_max_t_per_h == 200.0
}

test "the defaults are those in the README" {
  mill = varied([(`"duration_ms": 20000,`, ""), (`, "speed_exponent": 0`, "")])
  expect mill.nominal_hz == 60.0 and mill.duration_ms == 30_000 and mill.step_ms == 5
  expect mill.generator_trip_ms == 0 and mill.limits.settled_for_ms == 2000
  load = mill.loads[0]
  expect load.weight == 1 and load.inertia_s == 0.0 and load.speed_exponent == 1
  expect mill.cases[0].load_steam_t_per_h == [0.0, 0.0, 0.0, 0.0]
}

test "a mistake in a value is reported with its line" {
  expect refusal(`"inertia_s": 4`, `"inertia_s": 0`)
    == "line 8: generators[0].inertia_s: must be from 0.001 to 1000000"
  expect refusal(`"mw": 4`, `"mw": -4`) == "line 14: loads[0].mw: must be 0 to 1000000"
  expect refusal(`"mw": 4`, `"mw": 4.0001`)
    == "line 14: loads[0].mw: must have at most 3 digits after the point"
  expect refusal(`"inertia_s": 4`, `"inertia_s": "NaN"`)
    == "line 8: generators[0].inertia_s: must be from 0.001 to 1000000"
  expect refusal(`"relief_bar": 66`, `"relief_bar": 60`)
    == "line 5: boiler: relief_bar must be above setpoint_bar"
}

test "a load can't lose its essential mark by a slip" {
  expect refusal(`"essential": true, `, "") == "line 14: loads[0].essential: is needed"
  expect refusal(`"essential": true`, `"esential": true`)
    == "loads[0].esential: line 14: esential isn't allowed here. Did you mean essential?"
  expect refusal(`"essential": true`, `"essential": true, "essential": false`)
    == "line 14: loads[0].essential: appears twice"
}

test "names are unique, and a case uses only those that exist" {
  expect refusal(`"name": "mill"`, `"name": "pumps"`) == `loads: two are named "pumps"`
  expect refusal(`"B": 4`, `"C": 4`) == `case "crush": no generator is named "C"`
  expect refusal(`"B": 4`, `"A": 4`) == "line 24: cases[0].generation_mw.A: appears twice"
  expect refusal(`"B": 4}`, `"B": 4}, "load_mw": {"fan": 1}`)
    == `case "crush": no load is named "fan"`
}

test "a case has to start in a steady state" {
  expect refusal(`{"A": 6, "B": 4}`, `{}`) == `case "crush": no generator is running`
  expect refusal(`"B": 4`, `"B": 8.1`) == `case "crush": "B" is above its max_mw of 8`
  expect refusal(`"max_t_per_h": 200`, `"max_t_per_h": 90`) == "accepted"
  expect refusal(`"B": 4}`, `"B": 4}, "boiler_max_t_per_h": 89`)
    == `case "crush": needs 90.0 t/h of steam before it loses the grid, `
      + "and the boiler makes at most 89"
}

test "limits and times have to make sense together" {
  expect refusal(`"min_hz": 56`, `"min_hz": 59`)
    == "limits: needs min_hz <= settled_min_hz < nominal_hz < settled_max_hz <= max_hz"
  expect refusal(`"min_bar": 50`, `"min_bar": 60`) == "limits: min_bar must be below setpoint_bar"
  expect refusal(`"below_hz": 59`, `"below_hz": 60`)
    == `stage "first": below_hz must be below nominal_hz`
  expect refusal("20000", `20000, "generator_trip_ms": 18000`)
    == "duration_ms must be more than generator_trip_ms plus settled_for_ms"
  expect refusal("20000", `20000, "step_ms": 50`) == "accepted"
  expect refusal("20000", `20000, "step_ms": 51`)
    == `generator "A" responds in 200.0 ms, and step_ms must be at most a quarter of that`
  expect refusal(`"firing_lag_s": 20`, `"firing_lag_s": 0.01`)
    == `case "crush": the boiler responds in 10.0 ms, and step_ms must be at most a quarter of that`
  expect refusal(`bar": 1000`, `bar": 0.01`)
    == `case "crush": the boiler responds in 10.8 ms, and step_ms must be at most a quarter of that`
}

test "the longest step is the last that is accepted" {
  (from, to, longest_ms) = each(
    (`"inertia_s": 3`, `"inertia_s": 3`, 50),
    (`"inertia_s": 3`, `"inertia_s": 1`, 31),
    (`"turbine_lag_s": 0.4`, `"turbine_lag_s": 0.09`, 22),
    (`"firing_lag_s": 20`, `"firing_lag_s": 0.1`, 25),
    (`bar": 1000`, `bar": 0.05`, 13),
  )
  expect varied([(from, to), ("20000", "20000, \"step_ms\": {longest_ms}")]).step_ms == longest_ms
  too_long = "20000, \"step_ms\": {longest_ms + 1}"
  expect varied([(from, to), ("20000", too_long)]) fails Invalid { .. }
}

test "a generator's trip can't be rounded up to the end of the run" {
  limits = `"limits": {"settled_for_ms": 0, `
  expect refusal(`"limits": {`, `"generator_trip_ms": 19995, ` + limits) == "accepted"
  expect refusal(`"limits": {`, `"generator_trip_ms": 19996, ` + limits)
    == "generator_trip_ms is rounded up to 20000, so duration_ms must be more than that plus "
      + "settled_for_ms"
}

test "weights whose total could overflow are refused" {
  huge = List.filled_by(4000, at => {
    "\{\"name\": \"{at}\", \"mw\": 1000000, \"weight\": 1000000, \"essential\": false},"
  })

  expect refusal(`"loads": [`, `"loads": [` + huge.join(""))
    == "loads: the weights are too large to add up"
}

test "a table gives each load one frequency stage at most, and an essential load none" {
  table = varied([]).tables[0].table
  expect table.stages_of.map(stages => stages.frequency) == [none, 0, 1, 1]
  expect table.loads_of(1) == [2, 3] and table.listing_count() == 3
  expect refusal(`["mill"]`, `["pumps"]`)
    == `table "installed": "pumps" is essential, and can't be shed`
  expect refusal(`["mill"]`, `["shredder"]`) == `table "installed": "shredder" is listed twice`
  expect refusal(`["mill"]`, `["fan"]`) == `table "installed": no load is named "fan"`
  expect refusal(`"first": [`, `"third": [`) == `table "installed": no stage is named "third"`
}

test "a damaged file is read or refused, and never panics" (position: u16, new_byte: u8?) {
  var bytes = copy small_mill.file.bytes
  at = Int(position) % bytes.size
  if new_byte is some(byte) { bytes[at] = byte } else { bytes.truncate(at) }
  _ = parse(bytes.utf8_lossy()) catch Invalid(e) { expect not e.message.is_empty() }
}

test "a stage has one setting, and a pressure is between the limit and the setpoint" {
  stages = varied([(`"below_hz": 59`, `"below_bar": 55.5`)]).stages
  expect stages.map(stage => (stage.quantity, stage.below))
    == [(:pressure, 55.5), (:frequency, 58.0)]
  for settings in ["", `"below_hz": 59, "below_bar": 55,`, `"below_bar": null,`] {
    expect refusal(`"below_hz": 59,`, settings)
      == `stage "first": needs exactly one of below_hz and below_bar`
  }

  for bar in ["50.001", "59.999"] { expect refusal(`hz": 59`, "bar\": {bar}") == "accepted" }

  for bar in ["50", "60", "0", "-1", "1e7", `"NaN"`] {
    expect refusal(`hz": 59`, "bar\": {bar}")
      == `stage "first": below_bar must be above min_bar and below setpoint_bar`
  }
}

test "a case overrides a load's steam by name" {
  mill = varied([
    (`"mw": 3`, `"mw": 3, "steam_t_per_h": 7`),
    ("36}", `36, "load_steam_t_per_h": {"irrigation": 2.5, "mill": 0}}`),
  ])
  expect mill.cases[0].load_steam_t_per_h == [0.0, 0.0, 7.0, 2.5]
  expect refusal("36}", `36, "load_steam_t_per_h": {"fan": 1}}`)
    == `case "crush": no load is named "fan"`
}

test "a load's steam is never negative" {
  steam = each("-0.001", `"NaN"`)
  expect refusal(`"weight": 5`, "\"steam_t_per_h\": {steam}")
    == `load "mill": steam_t_per_h must be 0 or more`
  expect refusal("36}", "36, \"load_steam_t_per_h\": \{\"mill\": {steam}}}")
    == `case "crush": load_steam_t_per_h of "mill" must be 0 or more`
}

test "the running loads' steam may add up to the process steam, but no more" {
  steam = `"load_steam_t_per_h": {"pumps": 0.1, "mill": 0.2}}`
  expect refusal("36}", "0.3, {steam}") == "accepted"
  expect refusal("36}", "0.299, {steam}")
    == `case "crush": its running loads take 0.300 t/h of steam, `
      + "which is more than its process_steam_t_per_h of 0.299"
  expect refusal("36}", `0.1, "load_mw": {"mill": 0}, ` + steam) == "accepted"
}

test "a load may be on one stage of each kind, unless it is essential" {
  on_both = [samples.pressure_stage, (`["mill"]`, `["mill"], "steam": ["mill"]`)]
  table = varied(on_both).tables[0].table
  expect table.loads_of(0) == [1] and table.loads_of(2) == [1] and table.listing_count() == 4
  (from, to, reason) = each(
    (`"below_hz": 59`, `"below_bar": 55`, `"mill" is listed twice`),
    (`"steam": ["mill"`, `"steam": ["mill", "mill"`, `"mill" is listed twice`),
    (`"second": [`, `"second": ["mill", `, `"mill" is listed twice`),
    (`"steam": ["mill"`, `"steam": ["pumps"`, `"pumps" is essential, and can't be shed`),
  )
  expect refusal_of(on_both + [(from, to)]) == "table \"installed\": {reason}"
}

fn link_refusal(links: [(Str, Str)], edits: [(Str, Str)] = []) -> Text {
  _ = interlocked(links, edits) catch Invalid(e) { return e.message }
  "accepted"
}

test "stops_with names another load, even on a load that never runs" {
  edits: List<(Str, Str)> = each([], [(`"mw": 3`, `"mw": 0`)])
  expect link_refusal([("mill", "irrigation")], edits) == "accepted"
  expect link_refusal([("mill", "mill")], edits) == `load "mill": stops_with must name another load`
  for unknown in ["fan", "", "Shredder", "first"] {
    expect link_refusal([("mill", unknown)], edits)
      == "load \"mill\": no load is named \"{unknown}\""
  }
}

test "a table can't list a load that would take an essential one with it" {
  unlisted = (`["mill"]`, "[]")
  expect link_refusal([("pumps", "mill")])
    == `table "installed": "mill" would stop the essential load "pumps", and can't be shed`
  expect link_refusal([("pumps", "mill"), ("mill", "irrigation")], [unlisted])
    == `table "installed": "irrigation" would stop the essential load "pumps", and can't be shed`
  expect link_refusal([("pumps", "mill"), ("mill", "pumps")], [unlisted]) == "accepted"
  expect link_refusal([("mill", "pumps")]) == "accepted"
}

test "a load is vital only if its whole chain to an essential load runs in one case" {
  (day, night, is_vital) = each(
    (`"irrigation": 0`, `"pumps": 0`, [true, true, false, false]),
    (`"mill": 0`, `"pumps": 0`, [true, false, false, false]),
    (`"mill": 0`, "", [true, true, false, true]),
  )
  second = `"name": "night", "generation_mw": {"A": 6}, "process_steam_t_per_h": 0`
  cases = "36, \"load_mw\": \{{day}}}, \{{second}, \"load_mw\": \{{night}}}"
  no_shedding = (`{"first": ["mill"], "second": ["shredder", "irrigation"]}`, `{}`)
  mill = interlocked([("pumps", "mill"), ("mill", "irrigation")], [("36}", cases), no_shedding])
  expect mill.is_vital == is_vital
}
