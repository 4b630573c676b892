// The time after a run is tested in aftermath.tests.
import ./helpers { is_near, outcome, trip_a, trip_b }
import ./small_mill { Change, add_last, at_50_hz, below_bar, below_hz, generating }
import ./small_mill { irrigation_on_pressure, listing, no_shedding, pressure_stage, set, set_json }
import ./small_mill { small_drum, stopped, varied }

test "a small deficit is survived without shedding" {
  ran = outcome([])
  expect ran.survives() and ran.disruption == 0 and ran.protection.relay_events.is_empty()
  expect 59.0 < ran.watch.slowest.hz < ran.watch.latest.hz and ran.watch.fastest.ms == 0
}

test "a generator trip is survived only by shedding" {
  expect outcome([no_shedding], trip_b).failures is [:underfrequency(_)]
  ran = outcome([], trip_b)
  expect ran.survives() and ran.shed_mw == 3 and ran.disruption == 15
}

test "a collapse ends the run when the stored energy says that it should" {
  // A alone, wide open, is 2 MW short. Slowing to 56 Hz frees 50 * (1 - (56 / 60)^2) MJ.
  ran = outcome([no_shedding, generating("A", 10), stopped("B")])
  expect ran.failures == [:underfrequency(3225)] and ran.watch.latest.ms == 3225
}

test "a large export overspeeds the generators" {
  ran = outcome([
    generating("A", 10),
    generating("B", 8),
    set("loads.mill.mw", 0),
    set("loads.shredder.mw", 0),
    set("loads.pumps.mw", 1),
  ])
  expect ran.failures is [:overfrequency(_)]
}

test "a generator can trip some time after the grid is lost" {
  ran = outcome([set("generator_trip_ms", 5000)], trip_b)
  expect 5000 < ran.watch.slowest.ms < 6000
}

test "lost steam fails a scenario although frequency and pressure both recover" {
  ran = outcome([small_drum, set("limits.min_bar", 59), set("duration_ms", 200_000)])
  expect is_near(ran.watch.latest.hz, 59.7, 0.01) and is_near(ran.watch.latest.bar, 60.0, 0.1)
  expect ran.failures is [:steam_lost(_)] and not ran.survives()
}

test "a frequency that stays outside the settled band fails" {
  expect outcome([set("limits.settled_min_hz", 59.8)]).failures == [:unsettled]
}

test "one more millisecond of settled_for_ms takes in the dip, and fails the run" {
  narrow_band = set("limits.settled_min_hz", 59.6)

  // Find the dip's last reading from the plant alone. Nothing is shed in this run.
  mill = varied([])
  var plant = Plant(mill, mill.cases[0]), last_low_ms = 0
  for ms in 5..=20_000 by 5 {
    plant.step()
    if plant.hz() < 59.6 { last_low_ms = ms }
  }

  expect 1000 < last_low_ms < 2000
  (settled_for_ms, is_settled) = each((19_999 - last_low_ms, true), (20_000 - last_low_ms, false))
  ran = outcome([narrow_band, set("limits.settled_for_ms", settled_for_ms)])
  expect if is_settled { ran.survives() } else { ran.failures == [:unsettled] }
}

test "a 50 Hz mill does what the 60 Hz one does, at five sixths of the frequency" {
  tripped: Size? = each(none, 0, 1)
  changes: List<Change> = each([], [no_shedding])
  sixty = outcome(changes, tripped)
  fifty = outcome(changes + at_50_hz, tripped)
  expect fifty.failures == sixty.failures and fifty.disruption == sixty.disruption
  expect fifty.protection.relay_events == sixty.protection.relay_events
  expect fifty.protection.breakers.sheds == sixty.protection.breakers.sheds
  expect is_near(fifty.watch.slowest.hz * 1.2, sixty.watch.slowest.hz, 1e-9)
  expect is_near(fifty.watch.fastest.hz * 1.2, sixty.watch.fastest.hz, 1e-9)
  expect is_near(fifty.strain * 1.2, sixty.strain, 1e-9)
  expect fifty.watch.lowest_bar == sixty.watch.lowest_bar
}

test "a shed load counts for what it was taking in the scenario's own case" {
  two_cases = [
    add_last("cases", `{"name": "light", "process_steam_t_per_h": 36}`),
    set_json("cases.light.generation_mw", `{"A": 6, "B": 4}`),
    set_json("cases.light.load_mw", `{"mill": 2.125, "shredder": 4, "irrigation": 0}`),
  ]
  ran = outcome(two_cases, trip_a, case: 1)
  expect ran.survives() and ran.protection.breakers.sheds.map(shed => shed.load) == [1, 2, 3]
  expect ran.shed_mw == 6.125 and ran.disruption == 18.625  // 2.125 * 5 + 4 * 2
  expect outcome(two_cases, trip_a).disruption == 23
}

test "a pressure stage saves a boiler that is too small, while the frequency is good" {
  weak_boiler = [set("boiler.max_t_per_h", 91), set("duration_ms", 200_000)]
  expect outcome(weak_boiler + [small_drum, no_shedding]).failures is [:steam_lost(_), ..]
  ran = outcome(weak_boiler + irrigation_on_pressure)
  expect ran.survives() and ran.disruption == 2 and ran.watch.slowest.hz > 59.0
}

test "a stage of either kind frees its load's steam" {
  // With the irrigation gone, the mill needs 90 t/h less whatever steam went with it.
  short_of_steam = [generating("A", 5), set("boiler.max_t_per_h", 86), set("limits.min_bar", 55)]
  changes =
    irrigation_on_pressure + short_of_steam + each(below_bar("steam", 59), below_hz("steam", 59.8))
  expect outcome(changes).failures == [:steam_running_out]
  ran = outcome(changes + [set("loads.irrigation.steam_t_per_h", 10)])
  expect ran.survives() and ran.disruption == 2
}

test "a load's second stage trips, and takes no more megawatts, steam or disruption" {
  once = [
    small_drum,
    pressure_stage,
    set("stages.steam.below_bar", 59.9),
    generating("A", 2),
    set("loads.mill.steam_t_per_h", 10),
  ]
  on_one = outcome(once)
  on_two = outcome(once + [listing("steam", ["mill"])])
  expect on_two.protection.relay_events.any(event => event.stage == 2 and event.action is :trips)
  expect on_two.protection.breakers.sheds == on_one.protection.breakers.sheds
  expect on_two.shed_mw == 3 and on_two.disruption == 15
  expect on_two.watch.latest == on_one.watch.latest
}

test "a load that stops with another counts just as if their stage had listed it" {
  motors = [
    set("loads.irrigation.weight", 3),
    set("loads.irrigation.inertia_s", 2),
    set("loads.irrigation.steam_t_per_h", 10),
    listing("second", ["shredder"]),
  ]
  listed = outcome(motors + [listing("first", ["mill", "irrigation"])], trip_b)
  ran = outcome(motors + [set("loads.irrigation.stops_with", "mill")], trip_b)
  expect ran.survives() and ran.shed_mw == 5 and ran.disruption == 21  // 3 * 5 + 2 * 3
  expect ran.watch.latest == listed.watch.latest and ran.strain == listed.strain
}
