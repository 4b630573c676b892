// How a scenario is judged at the end of its run, and in the time after it.
import ./equipment { SpeedExponent, Stage }
import ./helpers { GeneratorPosition, outcome, trip_a, trip_b }
import ./run { Outcome }
import ./small_mill { Change, add_first, generating, irrigation_on_pressure, lags, listing }
import ./small_mill { no_shedding, pressure_stage, set, set_json, small_drum, stopped, varied }
import ./study { Study }

// Steam that will run out.

test "a boiler that can never catch up fails, while the pressure is still good" {
  ran = outcome([set("boiler.max_t_per_h", 95)])
  expect ran.watch.lowest_bar > 59.0 and ran.failures == [:steam_running_out]
}

test "a case's own boiler limit takes the place of the boiler's" {
  expect outcome([set("cases.crush.boiler_max_t_per_h", 95)]).failures == [:steam_running_out]
}

test "a pressure that will cross the limit after the run fails" {
  slow_boiler = [
    set("boiler.storage_kg_per_bar", 100),
    set("boiler.firing_lag_s", 600),
    set("limits.min_bar", 58),
  ]
  expect outcome(slow_boiler).failures == [:steam_running_out]
  expect outcome(slow_boiler + [set("duration_ms", 200_000)]).failures is [:steam_lost(_), ..]
}

test "a boiler that is too small fails, though the valves have swung back as the run ends" {
  short_of_steam = [small_drum, set("boiler.max_t_per_h", 99), set("limits.min_bar", 58)]
  expect outcome(short_of_steam + [set("duration_ms", 60_000)]).failures == [:steam_lost(50_395)]
  expect outcome(short_of_steam + [set("duration_ms", 2500)]).failures == [:steam_running_out]

  // With this drum, the pressure lasts for over an hour.
  large_drum = set("boiler.storage_kg_per_bar", 1000)
  expect outcome(short_of_steam + [large_drum, set("duration_ms", 2500)]).failures
    == [:steam_running_out]
}

test "a pressure that will undershoot its limit on the way back down fails" {
  exporting = [small_drum, generating("A", 10), generating("B", 8), set("limits.min_bar", 59.9)]
  expect outcome(exporting + [set("duration_ms", 170_000)], trip_b).failures
    == [:steam_lost(162_825)]
  expect outcome(exporting, trip_b).failures == [:steam_running_out]
}

// A frequency that will leave the band.

test "a deficit that is too small to show within the run fails" {
  changes = [generating("A", 10), stopped("B"), set("loads.pumps.mw", 2.01)]
  ran = outcome(changes + [no_shedding])
  expect ran.watch.latest.hz > 59.8 and ran.failures == [:drifting]

  // The first trouble gives the reason, however soon the next one comes. In a tie it's the band.
  (setting_hz, failure) =
    each((59.0, Failure.about_to_shed), (58.501, Failure.about_to_shed), (58.5, Failure.drifting))
  expect outcome(changes + [set("stages.first.below_hz", setting_hz)]).failures == [failure]
}

test "a frequency that creeps on has to stay in the settled band, and not just the trip limits" {
  // With these rotors, it takes minutes to reach 59.707 Hz when it imports, and 60.878 Hz when it
  // exports.
  heavy: List<Change> = [
    set("generators.A.inertia_s", 1000),
    set("boiler.storage_kg_per_bar", 100_000),
  ]
  exporting = heavy + [generating("A", 10), generating("B", 8)]
  expect outcome(heavy + [set("limits.settled_min_hz", 59.7)]).survives()
  expect outcome(heavy + [set("limits.settled_min_hz", 59.72)]).failures == [:drifting]
  expect outcome(exporting + [set("limits.settled_max_hz", 60.89)]).survives()
  expect outcome(exporting + [set("limits.settled_max_hz", 60.87)]).failures == [:drifting]
}

test "a sag in the pressure that is still to come fails a mill only if it pulls the frequency down" {
  // A needs 59.4 bar to make 9.9 MW. The slower the boiler, the deeper it sags.
  nearly_full: List<Change> = [
    no_shedding,
    generating("A", 9),
    stopped("B"),
    set("loads.pumps.mw", 1.9),
  ]
  (lag_s, holds) = each((20, true), (600, true), (1200, false))
  changes = nearly_full + [set("boiler.firing_lag_s", lag_s)]
  ran = outcome(changes)
  expect ran.watch.lowest_bar > 59.9
  expect if holds { ran.survives() } else { ran.failures == [:drifting] }
  expect (outcome(changes + [set("duration_ms", 3_600_000)]).watch.collapse is none) == holds
}

test "a generator trip whose dip comes after the end fails" {
  late_trip = [
    no_shedding,
    generating("A", 3),
    generating("B", 6),
    set("loads.pumps.mw", 1),
    set("limits.min_hz", 58),
    set("limits.settled_for_ms", 0),
    set("generator_trip_ms", 19_995),
  ]
  expect outcome(late_trip + [set("duration_ms", 30_000)], trip_b).failures
    == [:underfrequency(20_680)]
  expect outcome(late_trip, trip_b).failures == [:drifting]
}

const slow_governors = lags("*", 1.5, 1.5)

test "governors that hunt more and more fail, while the swings are still small" {
  hunting = slow_governors
    + [no_shedding, generating("A", 5), generating("B", 3.9), set("loads.pumps.mw", 1)]
  expect outcome(hunting + [set("duration_ms", 70_000)]).failures == [:overfrequency(60_895)]
  expect outcome(hunting).failures == [:drifting]
}

test "governors that would hunt stay still if only rounding crosses the tie, as in a longer run" {
  balanced = [
    generating("A", each(5.2, 5.200000000000002)),
    generating("B", 3.1),
    set("loads.pumps.mw", 0.1),
    set("loads.mill.mw", 3.1),
    set("loads.shredder.mw", 3.1),
  ]
  expect outcome(slow_governors + balanced + [set("duration_ms", each(20_000, 600_000))]).survives()
}

// Stages that are timing at the end, or will pick up after it.

test "a run that ends while a relay is timing fails for that, whatever its steam is doing" {
  ran = outcome([
    set("stages.first.below_hz", 59.9),
    set("stages.first.delay_ms", 30_000),
    set("boiler.max_t_per_h", each(200, 95)),
  ])
  expect ran.failures == [:still_shedding]
}

test "a load that is about to be shed isn't passed as undisturbed" {
  creeping = [
    generating("A", 10),
    stopped("B"),
    set("loads.pumps.mw", 2.18),
    set("loads.*.speed_exponent", 1),
  ]
  longer = outcome(creeping + [set("duration_ms", 60_000)])
  expect longer.survives() and longer.disruption == 15
  expect outcome(creeping).failures == [:about_to_shed]
}

test "a stage that has tripped, or has no loads, isn't about to shed" {
  high_stage = set("stages.first.below_hz", 59.9)
  tripped = outcome([high_stage], trip_b)
  expect tripped.watch.latest.hz < 59.9 and tripped.survives()
  unused = outcome([high_stage, no_shedding])
  expect unused.watch.latest.hz < 59.9 and unused.survives()
}

test "a pressure stage that is timing at the end, or will pick up after it, fails the run" {
  expect outcome(irrigation_on_pressure).survives()
  timing = outcome(irrigation_on_pressure + [set("stages.steam.delay_ms", 15_000)])
  expect timing.failures == [:still_shedding] and timing.shed_mw == 0
  early = outcome(irrigation_on_pressure + [set("duration_ms", 8000)])
  expect early.failures == [:about_to_shed] and early.protection.relay_events.is_empty()
}

test "a stage whose loads have all gone stays in the timeline, but doesn't fail the run" {
  // The first stage sheds the mill at once, and the pressure falls through 59 bar after 3 s.
  changes = [small_drum, pressure_stage, generating("A", 2)]
  (change, event_count, failure) = each(
    (set("stages.steam.delay_ms", 30_000), 1, Failure.still_shedding),
    (set("stages.steam.breaker_ms", 30_000), 2, Failure.still_shedding),
    (set("duration_ms", 3000), 0, Failure.about_to_shed),
  )
  gone = outcome(changes + [change, listing("steam", ["mill"])])
  expect gone.survives()
  expect gone.protection.relay_events.count(event => event.stage == 2) == event_count
  left = outcome(changes + [change, listing("steam", ["mill", "shredder"])])
  expect left.failures == [failure]
}

test "a frequency stage is let off too, once a pressure stage has shed its loads" {
  changes = irrigation_on_pressure
    + [generating("A", 5), set("stages.first.below_hz", 59.9), set("stages.first.delay_ms", 30_000)]
  expect outcome(changes).failures == [:still_shedding]
  gone = outcome(changes + [listing("first", ["irrigation"])])
  expect gone.survives() and gone.watch.latest.hz < 59.9
}

test "a load that stopped with another has gone at the end, but one at 0 MW hasn't" {
  (mw, has_gone) = each((2, true), (0, false))
  changes = [
    generating("A", 2),
    set("stages.second.below_hz", 59.9),
    set("stages.second.delay_ms", 30_000),
    set("loads.shredder.stops_with", "mill"),
    set("loads.irrigation.stops_with", "mill"),
    set("loads.irrigation.mw", mw),
  ]
  ran = outcome(changes, trip_b)
  expect ran.watch.latest.hz < 59.9
  expect if has_gone { ran.survives() } else { ran.failures == [:still_shedding] }
}

// Drawn mills, against the same mill with a longer duration.

type Tenths = Int where 0 <= it <= 80
type Storage = Int where 10 <= it <= 300
type Headroom = Int where 0 <= it <= 30

// The next test asks more of a survivor, but never has this one's lags, step or low min_bar.
test "a survivor still has its steam and its generators ten minutes later" (
  a: Tenths,
  b: Tenths,
  storage: Storage,
  headroom: Headroom,
  trips_b: Bool,
) {
  set_time_limit(120s)
  steam = 36.0 + 0.5 * F64(a) + 0.6 * F64(b) + F64(headroom)
  drawn = [
    generating("A", F64(a) / 10.0),
    generating("B", F64(b) / 10.0),
    set("boiler.storage_kg_per_bar", storage),
    set("boiler.max_t_per_h", steam),
    set("step_ms", 20),
  ]
  tripped = if trips_b { trip_b } else { none }
  if not outcome(drawn, tripped).survives() { return }

  watch = outcome(drawn + [set("duration_ms", 600_000)], tripped).watch
  expect watch.steam_lost_ms is none and watch.collapse is none
}

table Ending      | duration_ms: Int | trip_ms: Int | settled_for_ms: Int {
  usual           | 20_000           | 0            | 2000
  early           | 2500             | 0            | 2000
  soon_after_trip | 20_000           | 17_500       | 2000
  just_after_trip | 20_000           | 19_950       | 0
}

type Pumps = Int where 0 <= it <= 4
type LagTenths = Int where 2 <= it <= 20
type MarginTenths = Int where 1 <= it <= 30

test "ten more minutes would add nothing to a survivor's verdict or its relays' timeline" (
  a: Tenths,
  b: Tenths,
  pumps_mw: Pumps,
  exponent: SpeedExponent,
  lag: LagTenths,
  storage: Storage,
  headroom: Headroom,
  margin: MarginTenths,
) {
  set_time_limit(120s)
  steam = 36.0 + 0.5 * F64(a) + 0.6 * F64(b) + F64(headroom)
  lag_s = F64(lag) / 10.0
  drawn = lags("A", lag_s, lag_s) + [
    generating("A", F64(a) / 10.0),
    generating("B", F64(b) / 10.0),
    set("generators.B.governor_lag_s", 0.2),
    set("loads.pumps.mw", pumps_mw),
    set("loads.*.speed_exponent", exponent),
    set("boiler.storage_kg_per_bar", storage),
    set_json("boiler.max_t_per_h", steam.to_fixed(2)),
    set("limits.min_bar", 60.0 - F64(margin) / 10.0),
    set("step_ms", 50),
  ]
  for ending in Ending.all {
    changes = drawn + [
      set("generator_trip_ms", ending.trip_ms),
      set("limits.settled_for_ms", ending.settled_for_ms),
    ]
    for tripped in [none, trip_a, trip_b] {
      ran = outcome(changes + [set("duration_ms", ending.duration_ms)], tripped)
      if not ran.survives() { continue }

      later = outcome(changes + [set("duration_ms", ending.duration_ms + 600_000)], tripped)
      expect later.watch.steam_lost_ms is none and later.watch.collapse is none
      expect later.watch.last_unsettled_ms == ran.watch.last_unsettled_ms
      expect later.protection.relay_events == ran.protection.relay_events
    }
  }
}

// Drawn mills, against the owner's rule for the time after a run, carried out in the plainest way:
// by going on with the run's own steps.

fn plant_at_end(mill: Study, tripped: Size?, ran: Outcome) -> Plant {
  var plant = Plant(mill, mill.cases[0])
  if tripped is some(at) { plant.trip_generator(at) }
  for step in 0..=ran.watch.latest.ms / mill.step_ms {
    if step > 0 { plant.step() }
    for shed in ran.protection.breakers.sheds {
      if shed.step == step { plant.shed_load(shed.load) }
    }
  }

  plant
}

fn stages_with_loads_left(mill: Study, ran: Outcome) -> List<Size> {
  sheds = ran.protection.breakers.sheds
  List.filled_by(mill.stages.size, at => Size(at)).filter(stage => {
    mill.tables[0].table.loads_of(stage).any(load => sheds.all(shed => shed.load != load))
  })
}

fn is_timing(ran: Outcome, stage: Size) -> Bool {
  ran.protection.relay_events.last_where(event => event.stage == stage) is some(latest)
    and latest.action is not :resets
}

// The limits are stricter by `slack_hz` and `slack_bar`, which may be negative.
fn plain_verdict(
  mill: Study,
  tripped: Size?,
  ran: Outcome,
  slack_hz: F64,
  slack_bar: F64,
) -> List<Failure> {
  left = stages_with_loads_left(mill, ran)
  if left.any(stage => is_timing(ran, stage)) { return [:still_shedding] }

  limits = mill.limits
  stages: List<Stage> = left.map(at => mill.stages[at])
  var plant = plant_at_end(mill, tripped, ran), lowest = List.filled(61, F64.infinity())
  for minute in 1..=60 {
    for _ in 0..60_000 / mill.step_ms {
      plant.step()
      hz = plant.hz()
      bar = plant.bar - slack_bar
      if bar < limits.min_bar { return [:steam_running_out] }
      if hz - slack_hz < limits.settled_min_hz { return [:drifting] }
      if hz + slack_hz > limits.settled_max_hz { return [:drifting] }
      for stage in stages {
        value = if stage.quantity is :pressure { bar } else { hz - slack_hz }
        if value < stage.below { return [:about_to_shed] }
      }

      if bar < lowest[minute] { lowest[minute] = bar }
    }

    if minute >= 10 and lowest[minute - 1] - lowest[minute] <= 0.005 - slack_bar { return [] }
  }

  [:steam_running_out]
}

// Only a mill within 0.01 Hz or 0.0005 bar of a limit may be judged either way.
fn expect_plain_verdict(changes: [Change], tripped: Size?) {
  mill = varied(changes)
  ran = outcome(changes, tripped)
  watch = ran.watch
  if watch.steam_lost_ms is not none or watch.collapse is not none or not watch.has_settled() {
    return
  }

  var allowed = List<List<Failure>>()
  for slack_hz in [0.0, -0.01, 0.01] {
    for slack_bar in [0.0, -0.0005, 0.0005] {
      if allowed.has(ran.failures) { break }
      allowed.push_unique(plain_verdict(mill, tripped, ran, slack_hz, slack_bar))
    }
  }

  expect allowed.has(ran.failures)
}

table Drum | kg_per_bar: Int {
  small    | 30
  usual    | 120
  large    | 300
  huge     | 2000
}

table Length | ms: Int {
  short      | 2500
  usual      | 20_000
  odd        | 21_000
  long       | 180_000
}

table Governors | droop_percent: F64 {
  calm          | 4.0
  lively        | 1.5
  hunting       | 0.8
}

type Dispatch = Int where 3 <= it <= 8
type SmallHeadroom = Int where 0 <= it <= 20
type MinBar = Int where 50 <= it <= 58

test "a scenario gets the verdict and the reason that a longer run gives it" (
  a: Dispatch,
  b: Dispatch,
  tripped: GeneratorPosition?,
  exponent: SpeedExponent,
  governors: Governors,
  drum: Drum,
  headroom: SmallHeadroom,
  min_bar: MinBar,
  length: Length,
  uses_pressure_stage: Bool,
) {
  set_time_limit(120s)
  changes = [
    pressure_stage,
    listing("steam", if uses_pressure_stage { ["irrigation"] } else { [] }),
    generating("A", a),
    generating("B", b),
    set("loads.*.speed_exponent", exponent),
    set("generators.*.droop_percent", governors.droop_percent),
    set("duration_ms", length.ms),
    set("boiler.storage_kg_per_bar", drum.kg_per_bar),
    set("boiler.max_t_per_h", 36 + 5 * a + 6 * b + headroom),
    set("limits.min_bar", min_bar),
  ]
  expect_plain_verdict(changes, tripped)
}

const spare_generator = """
  \{"name": "spare", "rated_mva": 5, "inertia_s": 2, "max_mw": 4, "droop_percent": 4,
    "governor_lag_s": 0.02, "turbine_lag_s": 0.3, "steam_t_per_mwh": 8}
  """

// From well damped, through swings that barely die out, to hunting.
type SwingLagTenths = Int where 3 <= it <= 12

test "a band that is 0.01 Hz from the swings is judged rightly, whatever generator stands idle" (
  a: Dispatch,
  exponent: SpeedExponent,
  lag: SwingLagTenths,
  prefers_lower_edge: Bool,
) {
  set_time_limit(120s)
  changes = lags("*", F64(lag) / 10.0, 0.8) + [
    no_shedding,
    generating("A", F64(a) - 0.5),
    set("loads.*.speed_exponent", exponent),
    set("limits.min_hz", 40),
    set("limits.max_hz", 80),
    set("limits.settled_for_ms", 0),
    set("duration_ms", 5000),
    set("step_ms", 1),
  ]
  var plant = plant_at_end(varied(changes), none, outcome(changes)), lowest = 60.0, highest = 60.0
  for _ in 0..600_000 {
    plant.step()
    lowest = min(lowest, plant.hz())
    highest = max(highest, plant.hz())
  }

  // A band has to hold the nominal frequency, which these mills needn't rise to.
  is_lower_edge = prefers_lower_edge or highest < 60.02
  for room in [0.01, -0.01] {
    banded = changes + [
      set("limits.settled_min_hz", if is_lower_edge { lowest - room } else { 40.0 }),
      set("limits.settled_max_hz", if is_lower_edge { 80.0 } else { highest + room }),
    ]
    ran = outcome(banded)
    expect ran.survives() == (room > 0.0)
    expect outcome(banded + [add_first("generators", spare_generator)]).failures == ran.failures
  }
}
