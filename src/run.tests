import ./helpers { is_near }
import ./samples { at_50_hz, interlocked, pressure_stage, varied }

const trip_b: Size? = 1
const small_drum = (`bar": 1000`, `bar": 30`)
const no_shedding = (`{"first": ["mill"], "second": ["shredder", "irrigation"]}`, `{}`)

// Runs the varied small mill under its installed table.
fn outcome(edits: [(Str, Str)], tripped: Size? = none) -> Outcome {
  mill = varied(edits)
  simulate(mill, Scenario { case: 0, tripped }, mill.tables[0].table)
}

test "a small deficit is survived without shedding" {
  ran = outcome([])
  expect ran.survives() and ran.disruption == 0 and ran.protection.relay_events.is_empty()
  expect 59.0 < ran.watch.slowest.hz < ran.watch.latest.hz and ran.watch.fastest.ms == 0
}

test "a generator trip is survived only by shedding" {
  expect outcome([no_shedding], trip_b).failures is [:underfrequency(_)]
  ran = outcome([], trip_b)
  expect ran.survives() and ran.shed_mw == 3 and ran.disruption == 15
}

test "a collapse ends the run when the stored energy says that it should" {
  // A alone, wide open, is 2 MW short. Slowing to 56 Hz frees 50 * (1 - (56 / 60)^2) MJ.
  ran = outcome([no_shedding, (`{"A": 6, "B": 4}`, `{"A": 10}`)])
  expect ran.failures == [:underfrequency(3225)] and ran.watch.latest.ms == 3225
}

test "a large export overspeeds the generators" {
  ran = outcome([
    (`"A": 6, "B": 4`, `"A": 10, "B": 8`),
    (`"mw": 3`, `"mw": 0`),
    (`"mw": 4`, `"mw": 1`),
  ])
  expect ran.failures is [:overfrequency(_)]
}

test "a generator can trip some time after the grid is lost" {
  ran = outcome([("20000", `20000, "generator_trip_ms": 5000`)], trip_b)
  expect 5000 < ran.watch.slowest.ms < 6000
}

test "lost steam fails a scenario although frequency and pressure both recover" {
  ran = outcome([small_drum, (`"min_bar": 50`, `"min_bar": 59`), ("20000", "200000")])
  expect is_near(ran.watch.latest.hz, 59.7, 0.01) and is_near(ran.watch.latest.bar, 60.0, 0.1)
  expect ran.failures is [:steam_lost(_)] and not ran.survives()
}

test "a frequency that stays outside the settled band fails" {
  expect outcome([(`"settled_min_hz": 58.5`, `"settled_min_hz": 59.8`)]).failures == [:unsettled]
}

test "one more millisecond of settled_for_ms takes in the dip, and fails the run" {
  narrow_band = (`"settled_min_hz": 58.5`, `"settled_min_hz": 59.6`)

  // Find the dip's last reading from the plant alone. Nothing is shed in this run.
  mill = varied([])
  var plant = Plant(mill, mill.cases[0]), last_low_ms = 0
  for ms in 5..=20_000 by 5 {
    plant.step()
    if plant.hz() < 59.6 { last_low_ms = ms }
  }

  expect 1000 < last_low_ms < 2000
  (settled_for_ms, is_settled) = each((19_999 - last_low_ms, true), (20_000 - last_low_ms, false))
  ran = outcome([narrow_band, (`"min_bar"`, "\"settled_for_ms\": {settled_for_ms}, \"min_bar\"")])
  expect if is_settled { ran.survives() } else { ran.failures == [:unsettled] }
}

test "a boiler that can never catch up fails, while the pressure is still good" {
  ran = outcome([(`"max_t_per_h": 200`, `"max_t_per_h": 95`)])
  expect ran.watch.lowest_bar > 59.0 and ran.failures == [:steam_running_out]
}

test "a case's own boiler limit takes the place of the boiler's" {
  expect outcome([("36}", `36, "boiler_max_t_per_h": 95}`)]).failures == [:steam_running_out]
}

test "a pressure that will cross the limit after the run fails" {
  slow_boiler = [(`bar": 1000`, `bar": 100`), (`lag_s": 20`, `lag_s": 600`)]
  expect outcome(slow_boiler + [(`"min_bar": 50`, `"min_bar": 58`)]).failures
    == [:steam_running_out]
  expect outcome(slow_boiler + [(`"min_bar": 50`, `"min_bar": 58`), ("20000", "200000")]).failures
    is [:steam_lost(_), ..]
}

test "a deficit that is too small to show within the run fails" {
  edits = [(`{"A": 6, "B": 4}`, `{"A": 10}`), (`"mw": 4`, `"mw": 2.01`)]
  ran = outcome(edits + [no_shedding])
  expect ran.watch.latest.hz > 59.8 and ran.failures == [:drifting]

  // The first trouble gives the reason, however soon the next one comes. In a tie it's the band.
  (below_hz, failure) =
    each((59.0, Failure.about_to_shed), (58.501, Failure.about_to_shed), (58.5, Failure.drifting))
  expect outcome(edits + [(`"below_hz": 59`, "\"below_hz\": {below_hz}")]).failures == [failure]
}

test "a frequency that creeps on has to stay in the settled band, and not just the trip limits" {
  // With these rotors, it takes minutes to reach 59.707 Hz when it imports, and 60.878 Hz when it
  // exports.
  heavy: List<(Str, Str)> = [
    (`"inertia_s": 4`, `"inertia_s": 1000`),
    (`bar": 1000`, `bar": 100000`),
  ]
  exporting = heavy + [(`"A": 6, "B": 4`, `"A": 10, "B": 8`)]
  expect outcome(heavy + [("58.5", "59.7")]).survives()
  expect outcome(heavy + [("58.5", "59.72")]).failures == [:drifting]
  expect outcome(exporting + [("61.5", "60.89")]).survives()
  expect outcome(exporting + [("61.5", "60.87")]).failures == [:drifting]
}

test "a sag in the pressure that is still to come fails a mill only if it pulls the frequency down" {
  // A needs 59.4 bar to make 9.9 MW. The slower the boiler, the deeper it sags.
  nearly_full: List<(Str, Str)> = [
    no_shedding,
    (`{"A": 6, "B": 4}`, `{"A": 9}`),
    (`"mw": 4`, `"mw": 1.9`),
  ]
  (lag_s, holds) = each((20, true), (600, true), (1200, false))
  edits = nearly_full + [(`lag_s": 20`, "lag_s\": {lag_s}")]
  ran = outcome(edits)
  expect ran.watch.lowest_bar > 59.9
  expect if holds { ran.survives() } else { ran.failures == [:drifting] }
  expect (outcome(edits + [("20000", "3600000")]).watch.collapse is none) == holds
}

test "a run that ends while a relay is timing fails for that, whatever its steam is doing" {
  ran = outcome([
    (`"below_hz": 59, "delay_ms": 100`, `"below_hz": 59.9, "delay_ms": 30000`),
    (`"max_t_per_h": 200`, each(`"max_t_per_h": 200`, `"max_t_per_h": 95`)),
  ])
  expect ran.failures == [:still_shedding]
}

test "a generator trip whose dip comes after the end fails" {
  late_trip = [
    no_shedding,
    (`"A": 6, "B": 4`, `"A": 3, "B": 6`),
    (`"mw": 4`, `"mw": 1`),
    (`"min_hz": 56`, `"settled_for_ms": 0, "min_hz": 58`),
    ("20000", `20000, "generator_trip_ms": 19995`),
  ]
  expect outcome(late_trip + [("20000", "30000")], trip_b).failures == [:underfrequency(20_680)]
  expect outcome(late_trip, trip_b).failures == [:drifting]
}

test "governors that hunt more and more fail, while the swings are still small" {
  hunting = [
    no_shedding,
    (`"A": 6, "B": 4`, `"A": 5, "B": 3.9`),
    (`"mw": 4`, `"mw": 1`),
    (`0.2, "turbine_lag_s": 0.3`, `1.5, "turbine_lag_s": 1.5`),
    (`0.25, "turbine_lag_s": 0.4`, `1.5, "turbine_lag_s": 1.5`),
  ]
  expect outcome(hunting + [("20000", "70000")]).failures == [:overfrequency(60_895)]
  expect outcome(hunting).failures == [:drifting]
}

test "a boiler that is too small fails, though the valves have swung back as the run ends" {
  short_of_steam = [
    small_drum,
    (`"max_t_per_h": 200`, `"max_t_per_h": 99`),
    (`"min_bar": 50`, `"min_bar": 58`),
  ]
  expect outcome(short_of_steam + [("20000", "60000")]).failures == [:steam_lost(50_395)]
  expect outcome(short_of_steam + [("20000", "2500")]).failures == [:steam_running_out]

  // With this drum, the pressure lasts for over an hour.
  large_drum = (`bar": 30`, `bar": 1000`)
  expect outcome(short_of_steam + [large_drum, ("20000", "2500")]).failures == [:steam_running_out]
}

test "a pressure that will undershoot its limit on the way back down fails" {
  exporting = [
    small_drum,
    (`"A": 6, "B": 4`, `"A": 10, "B": 8`),
    (`"min_bar": 50`, `"min_bar": 59.9`),
  ]
  expect outcome(exporting + [("20000", "170000")], trip_b).failures == [:steam_lost(162_825)]
  expect outcome(exporting, trip_b).failures == [:steam_running_out]
}

test "a load that is about to be shed isn't passed as undisturbed" {
  creeping = [
    (`{"A": 6, "B": 4}`, `{"A": 10}`),
    (`"mw": 4`, `"mw": 2.18`),
    (`exponent": 0`, `exponent": 1`),
  ]
  longer = outcome(creeping + [("20000", "60000")])
  expect longer.survives() and longer.disruption == 15
  expect outcome(creeping).failures == [:about_to_shed]
}

test "a stage that has tripped, or has no loads, isn't about to shed" {
  high_stage = (`"below_hz": 59`, `"below_hz": 59.9`)
  tripped = outcome([high_stage], trip_b)
  expect tripped.watch.latest.hz < 59.9 and tripped.survives()
  unused = outcome([high_stage, no_shedding])
  expect unused.watch.latest.hz < 59.9 and unused.survives()
}

test "a 50 Hz mill does what the 60 Hz one does, at five sixths of the frequency" {
  tripped: Size? = each(none, 0, 1)
  edits: List<(Str, Str)> = each([], [no_shedding])
  sixty = outcome(edits, tripped)
  fifty = outcome(edits + at_50_hz, tripped)
  expect fifty.failures == sixty.failures and fifty.disruption == sixty.disruption
  expect fifty.protection.relay_events == sixty.protection.relay_events
  expect fifty.protection.breakers.sheds == sixty.protection.breakers.sheds
  expect is_near(fifty.watch.slowest.hz * 1.2, sixty.watch.slowest.hz, 1e-9)
  expect is_near(fifty.watch.fastest.hz * 1.2, sixty.watch.fastest.hz, 1e-9)
  expect is_near(fifty.strain * 1.2, sixty.strain, 1e-9)
  expect fifty.watch.lowest_bar == sixty.watch.lowest_bar
}

test "a shed load counts for what it was taking in the scenario's own case" {
  light = `{"name": "light", "generation_mw": {"A": 6, "B": 4}, "process_steam_t_per_h": 36, `
    + `"load_mw": {"mill": 2.125, "shredder": 4, "irrigation": 0}}`
  mill = varied([("36}", "36}, {light}")])
  ran = simulate(mill, Scenario { case: 1, tripped: 0 }, mill.tables[0].table)
  expect ran.survives() and ran.protection.breakers.sheds.map(shed => shed.load) == [1, 2, 3]
  expect ran.shed_mw == 6.125 and ran.disruption == 18.625  // 2.125 * 5 + 4 * 2
  expect simulate(mill, Scenario { case: 0, tripped: 0 }, mill.tables[0].table).disruption == 23
}

type Tenths = Int where 0 <= it <= 80
type Storage = Int where 10 <= it <= 300
type Headroom = Int where 0 <= it <= 30

test "a survivor still has its steam and its generators ten minutes later" (
  a: Tenths,
  b: Tenths,
  storage: Storage,
  headroom: Headroom,
  trips_b: Bool,
) {
  set_time_limit(120s)
  steam = 36.0 + 0.5 * F64(a) + 0.6 * F64(b) + F64(headroom)
  text = samples.varied_text([
    (`"A": 6, "B": 4`, "\"A\": {F64(a) / 10.0}, \"B\": {F64(b) / 10.0}"),
    (`bar": 1000`, "bar\": {storage}"),
    (`"max_t_per_h": 200`, "\"max_t_per_h\": {steam}"),
    ("20000", `20000, "step_ms": 20`),
  ])
  scenario = Scenario { case: 0, tripped: if trips_b { 1 } else { none } }
  short = study.parse(text)
  if not simulate(short, scenario, short.tables[0].table).survives() { return }

  long = study.parse(text.replace("20000", "600000"))
  watch = simulate(long, scenario, long.tables[0].table).watch
  expect watch.steam_lost_ms is none and watch.collapse is none
}

table Ending      | duration_ms: Int | trip_ms: Int | settled_for_ms: Int {
  usual           | 20_000           | 0            | 2000
  early           | 2500             | 0            | 2000
  soon_after_trip | 20_000           | 17_500       | 2000
  just_after_trip | 20_000           | 19_950       | 0
}

type Pumps = Int where 0 <= it <= 4
type LagTenths = Int where 2 <= it <= 20
type MarginTenths = Int where 1 <= it <= 30

test "ten more minutes would add nothing to a survivor's verdict or its relays' timeline" (
  a: Tenths,
  b: Tenths,
  pumps_mw: Pumps,
  exponent: equipment.SpeedExponent,
  lag: LagTenths,
  storage: Storage,
  headroom: Headroom,
  margin: MarginTenths,
) {
  set_time_limit(120s)
  steam = 36.0 + 0.5 * F64(a) + 0.6 * F64(b) + F64(headroom)
  lag_s = F64(lag) / 10.0
  min_bar = 60.0 - F64(margin) / 10.0
  trips: List<Size?> = [none, 0, 1]
  for ending in Ending.all {
    text = samples.varied_text([
      (`"A": 6, "B": 4`, "\"A\": {F64(a) / 10.0}, \"B\": {F64(b) / 10.0}"),
      (`"mw": 4`, "\"mw\": {pumps_mw}"),
      (`exponent": 0`, "exponent\": {exponent}"),
      (`0.2, "turbine_lag_s": 0.3`, "{lag_s}, \"turbine_lag_s\": {lag_s}"),
      (`"governor_lag_s": 0.25`, `"governor_lag_s": 0.2`),
      (`bar": 1000`, "bar\": {storage}"),
      (`"max_t_per_h": 200`, "\"max_t_per_h\": {steam.to_fixed(2)}"),
      (`"min_bar": 50`, "\"min_bar\": {min_bar}, \"settled_for_ms\": {ending.settled_for_ms}"),
      ("20000,", "DURATION, \"step_ms\": 50, \"generator_trip_ms\": {ending.trip_ms},"),
    ])
    short = study.parse(text.replace("DURATION", "{ending.duration_ms}"))
    long = study.parse(text.replace("DURATION", "{ending.duration_ms + 600_000}"))
    for tripped in trips {
      ran = simulate(short, Scenario { case: 0, tripped }, short.tables[0].table)
      if not ran.survives() { continue }

      later = simulate(long, Scenario { case: 0, tripped }, long.tables[0].table)
      expect later.watch.steam_lost_ms is none and later.watch.collapse is none
      expect later.watch.last_unsettled_ms == ran.watch.last_unsettled_ms
      expect later.protection.relay_events == ran.protection.relay_events
    }
  }
}

// With nothing shed, this mill's pressure falls through 59 bar between 8 s and 20 s, and later
// recovers.
const irrigation_on_pressure: List<(Str, Str)> = [
  small_drum,
  pressure_stage,
  (`"shredder", "irrigation"]`, `"shredder"], "steam": ["irrigation"]`),
]

test "a pressure stage saves a boiler that is too small, while the frequency is good" {
  weak_boiler = [(`"max_t_per_h": 200`, `"max_t_per_h": 91`), ("20000", "200000")]
  expect outcome(weak_boiler + [small_drum, no_shedding]).failures is [:steam_lost(_), ..]
  ran = outcome(weak_boiler + irrigation_on_pressure)
  expect ran.survives() and ran.disruption == 2 and ran.watch.slowest.hz > 59.0
}

test "a pressure stage that is timing at the end, or will pick up after it, fails the run" {
  expect outcome(irrigation_on_pressure).survives()
  timing = outcome(irrigation_on_pressure + [(`"delay_ms": 200,`, `"delay_ms": 15000,`)])
  expect timing.failures == [:still_shedding] and timing.shed_mw == 0
  early = outcome(irrigation_on_pressure + [("20000", "8000")])
  expect early.failures == [:about_to_shed] and early.protection.relay_events.is_empty()
}

test "a stage of either kind frees its load's steam" {
  // With the irrigation gone, the mill needs 90 t/h less whatever steam went with it.
  short_of_steam = [
    (`"A": 6`, `"A": 5`),
    (`"max_t_per_h": 200`, `"max_t_per_h": 86`),
    (`"min_bar": 50`, `"min_bar": 55`),
    (`"below_bar": 59`, each(`"below_bar": 59`, `"below_hz": 59.8`)),
  ]
  edits = irrigation_on_pressure + short_of_steam
  expect outcome(edits).failures == [:steam_running_out]
  ran = outcome(edits + [(`"mw": 2`, `"mw": 2, "steam_t_per_h": 10`)])
  expect ran.survives() and ran.disruption == 2
}

test "a load's second stage trips, and takes no more megawatts, steam or disruption" {
  once = [
    small_drum,
    pressure_stage,
    (`"below_bar": 59`, `"below_bar": 59.9`),
    (`"A": 6`, `"A": 2`),
    (`"weight": 5`, `"weight": 5, "steam_t_per_h": 10`),
  ]
  on_one = outcome(once)
  on_two = outcome(once + [(`["mill"]`, `["mill"], "steam": ["mill"]`)])
  expect on_two.protection.relay_events.any(event => event.stage == 2 and event.action is :trips)
  expect on_two.protection.breakers.sheds == on_one.protection.breakers.sheds
  expect on_two.shed_mw == 3 and on_two.disruption == 15
  expect on_two.watch.latest == on_one.watch.latest
}

test "a stage whose loads have all gone stays in the timeline, but doesn't fail the run" {
  // The first stage sheds the mill at once, and the pressure falls through 59 bar after 3 s.
  edits = [small_drum, pressure_stage, (`"A": 6`, `"A": 2`)]
  (from, to, event_count, failure) = each(
    (`"delay_ms": 200,`, `"delay_ms": 30000,`, 1, Failure.still_shedding),
    (`"breaker_ms": 100`, `"breaker_ms": 30000`, 2, Failure.still_shedding),
    ("20000", "3000", 0, Failure.about_to_shed),
  )
  gone = outcome(edits + [(from, to), (`["mill"]`, `["mill"], "steam": ["mill"]`)])
  expect gone.survives()
  expect gone.protection.relay_events.count(event => event.stage == 2) == event_count
  left = outcome(edits + [(from, to), (`["mill"]`, `["mill"], "steam": ["mill", "shredder"]`)])
  expect left.failures == [failure]
}

test "a frequency stage is let off too, once a pressure stage has shed its loads" {
  edits = irrigation_on_pressure + [(`59, "delay_ms": 100`, `59.9, "delay_ms": 30000`)]
  expect outcome(edits + [(`"A": 6`, `"A": 5`)]).failures == [:still_shedding]
  gone = outcome(edits + [(`"A": 6`, `"A": 5`), (`["mill"]`, `["irrigation"]`)])
  expect gone.survives() and gone.watch.latest.hz < 59.9
}

test "a load that stops with another counts just as if their stage had listed it" {
  motors = (`"mw": 2`, `"mw": 2, "weight": 3, "inertia_s": 2, "steam_t_per_h": 10`)
  listed =
    outcome([motors, (`, "irrigation"]`, "]"), (`["mill"]`, `["mill", "irrigation"]`)], trip_b)
  mill = interlocked([("irrigation", "mill")], [motors, (`, "irrigation"]`, "]")])
  ran = simulate(mill, Scenario { case: 0, tripped: trip_b }, mill.tables[0].table)
  expect ran.survives() and ran.shed_mw == 5 and ran.disruption == 21  // 3 * 5 + 2 * 3
  expect ran.watch.latest == listed.watch.latest and ran.strain == listed.strain
}

test "a load that stopped with another has gone at the end, but one at 0 MW hasn't" {
  timing = (`58, "delay_ms": 150`, `59.9, "delay_ms": 30000`)
  (mw, has_gone) = each((2, true), (0, false))
  links = [("shredder", "mill"), ("irrigation", "mill")]
  mill = interlocked(links, [timing, (`"A": 6`, `"A": 2`), (`"mw": 2`, "\"mw\": {mw}")])
  ran = simulate(mill, Scenario { case: 0, tripped: trip_b }, mill.tables[0].table)
  expect ran.watch.latest.hz < 59.9
  expect if has_gone { ran.survives() } else { ran.failures == [:still_shedding] }
}

test "governors that would hunt stay still if only rounding crosses the tie, as in a longer run" {
  expect outcome([
    (`0.2, "turbine_lag_s": 0.3`, `1.5, "turbine_lag_s": 1.5`),
    (`0.25, "turbine_lag_s": 0.4`, `1.5, "turbine_lag_s": 1.5`),
    (`"A": 6, "B": 4`, `"A": 5.2, "B": 3.1`),
    (`"mw": 4`, `"mw": 0.1`),
    (`"mw": 3`, `"mw": 3.1`),
    ("20000", each("20000", "600000")),
    ("5.2", each("5.2", "5.200000000000002")),
  ]).survives()
}
