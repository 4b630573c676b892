import ./small_mill { Change, at_50_hz, below_bar, below_hz, listing, pressure_stage, set }
import ./small_mill { set_json, small_drum, varied }

test "any value at the end of its range is refused, or gives a report of plain numbers" {
  paths: List<Str> = each(
    ["generators.A.rated_mva"],
    ["generators.A.inertia_s"],
    ["generators.A.max_mw"],
    ["generators.A.droop_percent"],
    ["generators.A.governor_lag_s"],
    ["generators.A.turbine_lag_s"],
    ["generators.A.steam_t_per_mwh"],
    ["boiler.relief_bar"],
    ["boiler.storage_kg_per_bar"],
    ["boiler.firing_lag_s"],
    ["boiler.max_t_per_h"],
    ["cases.crush.process_steam_t_per_h"],
    ["loads.mill.mw", "loads.shredder.mw"],
    ["loads.mill.weight"],
    ["loads.mill.steam_t_per_h"],
    ["limits.min_hz"],
    ["limits.max_hz"],
    ["limits.min_bar"],
    ["stages.first.below_hz"],
    ["stages.steam.below_bar"],
    ["stages.first.delay_ms"],
    ["stages.first.breaker_ms", "stages.second.breaker_ms"],
  )
  extreme = each("0", "0.001", "1000000")
  mill = varied(
    [pressure_stage] + paths.map(path => set_json(path, extreme))
  ) catch study.Invalid(e) {
    expect not e.message.contains("isn't allowed here")  // That would be a misspelled path.
    return
  }

  text = of_findings(mill, search.explore(mill, 5)).text.lower_ascii()
  expect not text.contains("nan") and not text.contains("inf")
}

test "accented names line up, and control characters aren't printed" {
  mill = varied([set_json("cases.crush.name", `"safra úmida\u001b"`)])
  text = of_table(mill, "Table", mill.tables[0].table).text
  expect text.contains("  Case          Trip") and text.contains("  safra úmida�  A ")
  expect not text.bytes.has(27)
}

fn installed_report(changes: [Change]) -> Text {
  mill = varied(changes)
  of_table(mill, "Table", mill.tables[0].table).text
}

test "a 50 Hz mill is reported in its own frequencies" {
  // At 60 Hz, this row has 58.36, 60.00 and 59.28.
  expect installed_report(at_50_hz).contains("  crush  B      48.63   50.00   49.40 ")
}

test "a timeline gives the tie's power and a shed load's by the case's load_mw" {
  (mw, tie) = each(
    ("2.500", "while importing 1.500 MW"),
    ("1.000", "with no power crossing the tie"),
    ("0.250", "while exporting 0.750 MW"),
  )
  text = installed_report([set_json("cases.crush.load_mw.mill", mw)])
  expect text.count("grid lost {tie}\n") == 3 and text.contains("first sheds mill, {mw} MW\n")
}

test "a timeline has a late trip at its rounded time, and a relay that resets" {
  text = installed_report([
    set("generator_trip_ms", 5001),
    set("stages.second.below_hz", 59.6),
    set("stages.second.delay_ms", 3000),
  ])
  expect text.contains(" 5.005 s  B trips\n")

  // With both generators, the dip below 59.6 Hz is shorter than the delay.
  (alone, _) = text.cut_text("Timeline: crush, A trips")
  expect alone.contains("relay second resets") and not alone.contains("relay second trips")
}

test describe {
  :steam_lost(1500)    => "steam pressure lost at 1.500 s"
  :underfrequency(250) => "underfrequency at 0.250 s"
  :overfrequency(250)  => "overfrequency at 0.250 s"
  :unsettled           => "frequency hasn't settled in the band"
  :steam_running_out   => "steam is running out"
  :drifting            => "frequency is drifting out of the band"
  :still_shedding      => "a stage is still timing at the end"
  :about_to_shed       => "a stage will pick up after the end"
}

test "a table gives a stage's setting as it was tested" {
  text = installed_report([set("stages.second.below_hz", 58.995)])
  expect text.contains(" 59.00 Hz  100 ms") and text.contains(" 58.995 Hz  150 ms")
}

type Microhertz = Int where 1000 <= it < 60_000_000

test "any stage's row reads back as the settings that were entered" (
  microhertz: Microhertz,
  delay_ms: equipment.Milliseconds,
  breaker_ms: equipment.Milliseconds,
) {
  below_hz = F64(microhertz) / 1e6
  mill = varied([
    set("stages.first.below_hz", below_hz),
    set("stages.first.delay_ms", delay_ms),
    set("stages.first.breaker_ms", breaker_ms),
  ])
  row = stage_rows(mill, mill.tables[0].table)[1]
  expect row[1].trim_suffix(" Hz").to_float() == below_hz
  expect row[2].trim_suffix(" ms").to_int() == delay_ms
  expect row[3].trim_suffix(" ms").to_int() == breaker_ms
}

test "a pressure stage's row is in bar, with the decimals that its setting needs" {
  (entered, shown) = each((55.0, "55.00 bar"), (55.5, "55.50 bar"), (55.125, "55.125 bar"))
  mill = varied(below_bar("first", entered))
  expect stage_rows(mill, mill.tables[0].table).map(row => row[1]) == ["Below", shown, "58.00 Hz"]
}

test "the pressure limit has just its own decimals, with or without a pressure stage" {
  (entered, shown) = each(("59", "59"), ("59.0", "59"), ("59.5", "59.5"), ("59.125", "59.125"))
  stages: List<Change> = each([], [pressure_stage, set("stages.steam.below_bar", 59.9)])
  text = installed_report(stages + [small_drum, set_json("limits.min_bar", entered)])
  expect text.contains(" s  steam pressure falls below {shown} bar\n")
}

test "a load that stops with another is in the timeline, and not in the table's rows" {
  text = installed_report([
    set("loads.irrigation.stops_with", "mill"),
    set("cases.crush.load_mw.irrigation", 1.8),
    listing("second", ["shredder"]),
  ])
  (rows, _) = text.cut_text("Timeline")
  expect not rows.contains("irrigation")
  expect text.count(" s  irrigation stops with mill, 1.800 MW\n") == 2
}
