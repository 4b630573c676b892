import ./helpers { is_near, outcome, trip_a, trip_b }
import ./small_mill { Change, add_last, at_50_hz, below_bar, below_hz, generating }
import ./small_mill { irrigation_on_pressure, lags, listing, no_shedding, pressure_stage, set }
import ./small_mill { set_json, small_drum, stopped, varied }

test "a small deficit is survived without shedding" {
  ran = outcome([])
  expect ran.survives() and ran.disruption == 0 and ran.protection.relay_events.is_empty()
  expect 59.0 < ran.watch.slowest.hz < ran.watch.latest.hz and ran.watch.fastest.ms == 0
}

test "a generator trip is survived only by shedding" {
  expect outcome([no_shedding], trip_b).failures is [:underfrequency(_)]
  ran = outcome([], trip_b)
  expect ran.survives() and ran.shed_mw == 3 and ran.disruption == 15
}

test "a collapse ends the run when the stored energy says that it should" {
  // A alone, wide open, is 2 MW short. Slowing to 56 Hz frees 50 * (1 - (56 / 60)^2) MJ.
  ran = outcome([no_shedding, generating("A", 10), stopped("B")])
  expect ran.failures == [:underfrequency(3225)] and ran.watch.latest.ms == 3225
}

test "a large export overspeeds the generators" {
  ran = outcome([
    generating("A", 10),
    generating("B", 8),
    set("loads.mill.mw", 0),
    set("loads.shredder.mw", 0),
    set("loads.pumps.mw", 1),
  ])
  expect ran.failures is [:overfrequency(_)]
}

test "a generator can trip some time after the grid is lost" {
  ran = outcome([set("generator_trip_ms", 5000)], trip_b)
  expect 5000 < ran.watch.slowest.ms < 6000
}

test "lost steam fails a scenario although frequency and pressure both recover" {
  ran = outcome([small_drum, set("limits.min_bar", 59), set("duration_ms", 200_000)])
  expect is_near(ran.watch.latest.hz, 59.7, 0.01) and is_near(ran.watch.latest.bar, 60.0, 0.1)
  expect ran.failures is [:steam_lost(_)] and not ran.survives()
}

test "a frequency that stays outside the settled band fails" {
  expect outcome([set("limits.settled_min_hz", 59.8)]).failures == [:unsettled]
}

test "one more millisecond of settled_for_ms takes in the dip, and fails the run" {
  narrow_band = set("limits.settled_min_hz", 59.6)

  // Find the dip's last reading from the plant alone. Nothing is shed in this run.
  mill = varied([])
  var plant = Plant(mill, mill.cases[0]), last_low_ms = 0
  for ms in 5..=20_000 by 5 {
    plant.step()
    if plant.hz() < 59.6 { last_low_ms = ms }
  }

  expect 1000 < last_low_ms < 2000
  (settled_for_ms, is_settled) = each((19_999 - last_low_ms, true), (20_000 - last_low_ms, false))
  ran = outcome([narrow_band, set("limits.settled_for_ms", settled_for_ms)])
  expect if is_settled { ran.survives() } else { ran.failures == [:unsettled] }
}

test "a boiler that can never catch up fails, while the pressure is still good" {
  ran = outcome([set("boiler.max_t_per_h", 95)])
  expect ran.watch.lowest_bar > 59.0 and ran.failures == [:steam_running_out]
}

test "a case's own boiler limit takes the place of the boiler's" {
  expect outcome([set("cases.crush.boiler_max_t_per_h", 95)]).failures == [:steam_running_out]
}

test "a pressure that will cross the limit after the run fails" {
  slow_boiler = [
    set("boiler.storage_kg_per_bar", 100),
    set("boiler.firing_lag_s", 600),
    set("limits.min_bar", 58),
  ]
  expect outcome(slow_boiler).failures == [:steam_running_out]
  expect outcome(slow_boiler + [set("duration_ms", 200_000)]).failures is [:steam_lost(_), ..]
}

test "a deficit that is too small to show within the run fails" {
  changes = [generating("A", 10), stopped("B"), set("loads.pumps.mw", 2.01)]
  ran = outcome(changes + [no_shedding])
  expect ran.watch.latest.hz > 59.8 and ran.failures == [:drifting]

  // The first trouble gives the reason, however soon the next one comes. In a tie it's the band.
  (setting_hz, failure) =
    each((59.0, Failure.about_to_shed), (58.501, Failure.about_to_shed), (58.5, Failure.drifting))
  expect outcome(changes + [set("stages.first.below_hz", setting_hz)]).failures == [failure]
}

test "a frequency that creeps on has to stay in the settled band, and not just the trip limits" {
  // With these rotors, it takes minutes to reach 59.707 Hz when it imports, and 60.878 Hz when it
  // exports.
  heavy: List<Change> = [
    set("generators.A.inertia_s", 1000),
    set("boiler.storage_kg_per_bar", 100_000),
  ]
  exporting = heavy + [generating("A", 10), generating("B", 8)]
  expect outcome(heavy + [set("limits.settled_min_hz", 59.7)]).survives()
  expect outcome(heavy + [set("limits.settled_min_hz", 59.72)]).failures == [:drifting]
  expect outcome(exporting + [set("limits.settled_max_hz", 60.89)]).survives()
  expect outcome(exporting + [set("limits.settled_max_hz", 60.87)]).failures == [:drifting]
}

test "a sag in the pressure that is still to come fails a mill only if it pulls the frequency down" {
  // A needs 59.4 bar to make 9.9 MW. The slower the boiler, the deeper it sags.
  nearly_full: List<Change> = [
    no_shedding,
    generating("A", 9),
    stopped("B"),
    set("loads.pumps.mw", 1.9),
  ]
  (lag_s, holds) = each((20, true), (600, true), (1200, false))
  changes = nearly_full + [set("boiler.firing_lag_s", lag_s)]
  ran = outcome(changes)
  expect ran.watch.lowest_bar > 59.9
  expect if holds { ran.survives() } else { ran.failures == [:drifting] }
  expect (outcome(changes + [set("duration_ms", 3_600_000)]).watch.collapse is none) == holds
}

test "a run that ends while a relay is timing fails for that, whatever its steam is doing" {
  ran = outcome([
    set("stages.first.below_hz", 59.9),
    set("stages.first.delay_ms", 30_000),
    set("boiler.max_t_per_h", each(200, 95)),
  ])
  expect ran.failures == [:still_shedding]
}

test "a generator trip whose dip comes after the end fails" {
  late_trip = [
    no_shedding,
    generating("A", 3),
    generating("B", 6),
    set("loads.pumps.mw", 1),
    set("limits.min_hz", 58),
    set("limits.settled_for_ms", 0),
    set("generator_trip_ms", 19_995),
  ]
  expect outcome(late_trip + [set("duration_ms", 30_000)], trip_b).failures
    == [:underfrequency(20_680)]
  expect outcome(late_trip, trip_b).failures == [:drifting]
}

const slow_governors = lags("*", 1.5, 1.5)

test "governors that hunt more and more fail, while the swings are still small" {
  hunting = slow_governors
    + [no_shedding, generating("A", 5), generating("B", 3.9), set("loads.pumps.mw", 1)]
  expect outcome(hunting + [set("duration_ms", 70_000)]).failures == [:overfrequency(60_895)]
  expect outcome(hunting).failures == [:drifting]
}

test "a boiler that is too small fails, though the valves have swung back as the run ends" {
  short_of_steam = [small_drum, set("boiler.max_t_per_h", 99), set("limits.min_bar", 58)]
  expect outcome(short_of_steam + [set("duration_ms", 60_000)]).failures == [:steam_lost(50_395)]
  expect outcome(short_of_steam + [set("duration_ms", 2500)]).failures == [:steam_running_out]

  // With this drum, the pressure lasts for over an hour.
  large_drum = set("boiler.storage_kg_per_bar", 1000)
  expect outcome(short_of_steam + [large_drum, set("duration_ms", 2500)]).failures
    == [:steam_running_out]
}

test "a pressure that will undershoot its limit on the way back down fails" {
  exporting = [small_drum, generating("A", 10), generating("B", 8), set("limits.min_bar", 59.9)]
  expect outcome(exporting + [set("duration_ms", 170_000)], trip_b).failures
    == [:steam_lost(162_825)]
  expect outcome(exporting, trip_b).failures == [:steam_running_out]
}

test "a load that is about to be shed isn't passed as undisturbed" {
  creeping = [
    generating("A", 10),
    stopped("B"),
    set("loads.pumps.mw", 2.18),
    set("loads.*.speed_exponent", 1),
  ]
  longer = outcome(creeping + [set("duration_ms", 60_000)])
  expect longer.survives() and longer.disruption == 15
  expect outcome(creeping).failures == [:about_to_shed]
}

test "a stage that has tripped, or has no loads, isn't about to shed" {
  high_stage = set("stages.first.below_hz", 59.9)
  tripped = outcome([high_stage], trip_b)
  expect tripped.watch.latest.hz < 59.9 and tripped.survives()
  unused = outcome([high_stage, no_shedding])
  expect unused.watch.latest.hz < 59.9 and unused.survives()
}

test "a 50 Hz mill does what the 60 Hz one does, at five sixths of the frequency" {
  tripped: Size? = each(none, 0, 1)
  changes: List<Change> = each([], [no_shedding])
  sixty = outcome(changes, tripped)
  fifty = outcome(changes + at_50_hz, tripped)
  expect fifty.failures == sixty.failures and fifty.disruption == sixty.disruption
  expect fifty.protection.relay_events == sixty.protection.relay_events
  expect fifty.protection.breakers.sheds == sixty.protection.breakers.sheds
  expect is_near(fifty.watch.slowest.hz * 1.2, sixty.watch.slowest.hz, 1e-9)
  expect is_near(fifty.watch.fastest.hz * 1.2, sixty.watch.fastest.hz, 1e-9)
  expect is_near(fifty.strain * 1.2, sixty.strain, 1e-9)
  expect fifty.watch.lowest_bar == sixty.watch.lowest_bar
}

test "a shed load counts for what it was taking in the scenario's own case" {
  two_cases = [
    add_last("cases", `{"name": "light", "process_steam_t_per_h": 36}`),
    set_json("cases.light.generation_mw", `{"A": 6, "B": 4}`),
    set_json("cases.light.load_mw", `{"mill": 2.125, "shredder": 4, "irrigation": 0}`),
  ]
  ran = outcome(two_cases, trip_a, case: 1)
  expect ran.survives() and ran.protection.breakers.sheds.map(shed => shed.load) == [1, 2, 3]
  expect ran.shed_mw == 6.125 and ran.disruption == 18.625  // 2.125 * 5 + 4 * 2
  expect outcome(two_cases, trip_a).disruption == 23
}

type Tenths = Int where 0 <= it <= 80
type Storage = Int where 10 <= it <= 300
type Headroom = Int where 0 <= it <= 30

test "a survivor still has its steam and its generators ten minutes later" (
  a: Tenths,
  b: Tenths,
  storage: Storage,
  headroom: Headroom,
  trips_b: Bool,
) {
  set_time_limit(120s)
  steam = 36.0 + 0.5 * F64(a) + 0.6 * F64(b) + F64(headroom)
  drawn = [
    generating("A", F64(a) / 10.0),
    generating("B", F64(b) / 10.0),
    set("boiler.storage_kg_per_bar", storage),
    set("boiler.max_t_per_h", steam),
    set("step_ms", 20),
  ]
  tripped = if trips_b { trip_b } else { none }
  if not outcome(drawn, tripped).survives() { return }

  watch = outcome(drawn + [set("duration_ms", 600_000)], tripped).watch
  expect watch.steam_lost_ms is none and watch.collapse is none
}

table Ending      | duration_ms: Int | trip_ms: Int | settled_for_ms: Int {
  usual           | 20_000           | 0            | 2000
  early           | 2500             | 0            | 2000
  soon_after_trip | 20_000           | 17_500       | 2000
  just_after_trip | 20_000           | 19_950       | 0
}

type Pumps = Int where 0 <= it <= 4
type LagTenths = Int where 2 <= it <= 20
type MarginTenths = Int where 1 <= it <= 30

test "ten more minutes would add nothing to a survivor's verdict or its relays' timeline" (
  a: Tenths,
  b: Tenths,
  pumps_mw: Pumps,
  exponent: equipment.SpeedExponent,
  lag: LagTenths,
  storage: Storage,
  headroom: Headroom,
  margin: MarginTenths,
) {
  set_time_limit(120s)
  steam = 36.0 + 0.5 * F64(a) + 0.6 * F64(b) + F64(headroom)
  lag_s = F64(lag) / 10.0
  drawn = lags("A", lag_s, lag_s) + [
    generating("A", F64(a) / 10.0),
    generating("B", F64(b) / 10.0),
    set("generators.B.governor_lag_s", 0.2),
    set("loads.pumps.mw", pumps_mw),
    set("loads.*.speed_exponent", exponent),
    set("boiler.storage_kg_per_bar", storage),
    set_json("boiler.max_t_per_h", steam.to_fixed(2)),
    set("limits.min_bar", 60.0 - F64(margin) / 10.0),
    set("step_ms", 50),
  ]
  for ending in Ending.all {
    changes = drawn + [
      set("generator_trip_ms", ending.trip_ms),
      set("limits.settled_for_ms", ending.settled_for_ms),
    ]
    for tripped in [none, trip_a, trip_b] {
      ran = outcome(changes + [set("duration_ms", ending.duration_ms)], tripped)
      if not ran.survives() { continue }

      later = outcome(changes + [set("duration_ms", ending.duration_ms + 600_000)], tripped)
      expect later.watch.steam_lost_ms is none and later.watch.collapse is none
      expect later.watch.last_unsettled_ms == ran.watch.last_unsettled_ms
      expect later.protection.relay_events == ran.protection.relay_events
    }
  }
}

test "a pressure stage saves a boiler that is too small, while the frequency is good" {
  weak_boiler = [set("boiler.max_t_per_h", 91), set("duration_ms", 200_000)]
  expect outcome(weak_boiler + [small_drum, no_shedding]).failures is [:steam_lost(_), ..]
  ran = outcome(weak_boiler + irrigation_on_pressure)
  expect ran.survives() and ran.disruption == 2 and ran.watch.slowest.hz > 59.0
}

test "a pressure stage that is timing at the end, or will pick up after it, fails the run" {
  expect outcome(irrigation_on_pressure).survives()
  timing = outcome(irrigation_on_pressure + [set("stages.steam.delay_ms", 15_000)])
  expect timing.failures == [:still_shedding] and timing.shed_mw == 0
  early = outcome(irrigation_on_pressure + [set("duration_ms", 8000)])
  expect early.failures == [:about_to_shed] and early.protection.relay_events.is_empty()
}

test "a stage of either kind frees its load's steam" {
  // With the irrigation gone, the mill needs 90 t/h less whatever steam went with it.
  short_of_steam = [generating("A", 5), set("boiler.max_t_per_h", 86), set("limits.min_bar", 55)]
  changes =
    irrigation_on_pressure + short_of_steam + each(below_bar("steam", 59), below_hz("steam", 59.8))
  expect outcome(changes).failures == [:steam_running_out]
  ran = outcome(changes + [set("loads.irrigation.steam_t_per_h", 10)])
  expect ran.survives() and ran.disruption == 2
}

test "a load's second stage trips, and takes no more megawatts, steam or disruption" {
  once = [
    small_drum,
    pressure_stage,
    set("stages.steam.below_bar", 59.9),
    generating("A", 2),
    set("loads.mill.steam_t_per_h", 10),
  ]
  on_one = outcome(once)
  on_two = outcome(once + [listing("steam", ["mill"])])
  expect on_two.protection.relay_events.any(event => event.stage == 2 and event.action is :trips)
  expect on_two.protection.breakers.sheds == on_one.protection.breakers.sheds
  expect on_two.shed_mw == 3 and on_two.disruption == 15
  expect on_two.watch.latest == on_one.watch.latest
}

test "a stage whose loads have all gone stays in the timeline, but doesn't fail the run" {
  // The first stage sheds the mill at once, and the pressure falls through 59 bar after 3 s.
  changes = [small_drum, pressure_stage, generating("A", 2)]
  (change, event_count, failure) = each(
    (set("stages.steam.delay_ms", 30_000), 1, Failure.still_shedding),
    (set("stages.steam.breaker_ms", 30_000), 2, Failure.still_shedding),
    (set("duration_ms", 3000), 0, Failure.about_to_shed),
  )
  gone = outcome(changes + [change, listing("steam", ["mill"])])
  expect gone.survives()
  expect gone.protection.relay_events.count(event => event.stage == 2) == event_count
  left = outcome(changes + [change, listing("steam", ["mill", "shredder"])])
  expect left.failures == [failure]
}

test "a frequency stage is let off too, once a pressure stage has shed its loads" {
  changes = irrigation_on_pressure
    + [generating("A", 5), set("stages.first.below_hz", 59.9), set("stages.first.delay_ms", 30_000)]
  expect outcome(changes).failures == [:still_shedding]
  gone = outcome(changes + [listing("first", ["irrigation"])])
  expect gone.survives() and gone.watch.latest.hz < 59.9
}

test "a load that stops with another counts just as if their stage had listed it" {
  motors = [
    set("loads.irrigation.weight", 3),
    set("loads.irrigation.inertia_s", 2),
    set("loads.irrigation.steam_t_per_h", 10),
    listing("second", ["shredder"]),
  ]
  listed = outcome(motors + [listing("first", ["mill", "irrigation"])], trip_b)
  ran = outcome(motors + [set("loads.irrigation.stops_with", "mill")], trip_b)
  expect ran.survives() and ran.shed_mw == 5 and ran.disruption == 21  // 3 * 5 + 2 * 3
  expect ran.watch.latest == listed.watch.latest and ran.strain == listed.strain
}

test "a load that stopped with another has gone at the end, but one at 0 MW hasn't" {
  (mw, has_gone) = each((2, true), (0, false))
  changes = [
    generating("A", 2),
    set("stages.second.below_hz", 59.9),
    set("stages.second.delay_ms", 30_000),
    set("loads.shredder.stops_with", "mill"),
    set("loads.irrigation.stops_with", "mill"),
    set("loads.irrigation.mw", mw),
  ]
  ran = outcome(changes, trip_b)
  expect ran.watch.latest.hz < 59.9
  expect if has_gone { ran.survives() } else { ran.failures == [:still_shedding] }
}

test "governors that would hunt stay still if only rounding crosses the tie, as in a longer run" {
  balanced = [
    generating("A", each(5.2, 5.200000000000002)),
    generating("B", 3.1),
    set("loads.pumps.mw", 0.1),
    set("loads.mill.mw", 3.1),
    set("loads.shredder.mw", 3.1),
  ]
  expect outcome(slow_governors + balanced + [set("duration_ms", each(20_000, 600_000))]).survives()
}
