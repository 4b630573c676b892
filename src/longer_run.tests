// Checks verdicts against the owner's rule for the time after a run, carried out in the plainest
// way: by going on with the run's own steps.
import ./equipment { SpeedExponent, Stage }
import ./helpers { GeneratorPosition, outcome }
import ./plant { Plant }
import ./run { Failure, Outcome }
import ./small_mill { Change, add_first, generating, lags, listing, no_shedding, pressure_stage }
import ./small_mill { set, varied }
import ./study { Study }

fn plant_at_end(mill: Study, tripped: Size?, ran: Outcome) -> Plant {
  var plant = Plant(mill, mill.cases[0])
  if tripped is some(at) { plant.trip_generator(at) }
  for step in 0..=ran.watch.latest.ms / mill.step_ms {
    if step > 0 { plant.step() }
    for shed in ran.protection.breakers.sheds {
      if shed.step == step { plant.shed_load(shed.load) }
    }
  }

  plant
}

fn stages_with_loads_left(mill: Study, ran: Outcome) -> List<Size> {
  sheds = ran.protection.breakers.sheds
  List.filled_by(mill.stages.size, at => Size(at)).filter(stage => {
    mill.tables[0].table.loads_of(stage).any(load => sheds.all(shed => shed.load != load))
  })
}

fn is_timing(ran: Outcome, stage: Size) -> Bool {
  ran.protection.relay_events.last_where(event => event.stage == stage) is some(latest)
    and latest.action is not :resets
}

// The limits are stricter by `slack_hz` and `slack_bar`, which may be negative.
fn plain_verdict(
  mill: Study,
  tripped: Size?,
  ran: Outcome,
  slack_hz: F64,
  slack_bar: F64,
) -> List<Failure> {
  left = stages_with_loads_left(mill, ran)
  if left.any(stage => is_timing(ran, stage)) { return [:still_shedding] }

  limits = mill.limits
  stages: List<Stage> = left.map(at => mill.stages[at])
  var plant = plant_at_end(mill, tripped, ran), lowest = List.filled(61, F64.infinity())
  for minute in 1..=60 {
    for _ in 0..60_000 / mill.step_ms {
      plant.step()
      hz = plant.hz()
      bar = plant.bar - slack_bar
      if bar < limits.min_bar { return [:steam_running_out] }
      if hz - slack_hz < limits.settled_min_hz { return [:drifting] }
      if hz + slack_hz > limits.settled_max_hz { return [:drifting] }
      for stage in stages {
        value = if stage.quantity is :pressure { bar } else { hz - slack_hz }
        if value < stage.below { return [:about_to_shed] }
      }

      if bar < lowest[minute] { lowest[minute] = bar }
    }

    if minute >= 10 and lowest[minute - 1] - lowest[minute] <= 0.005 - slack_bar { return [] }
  }

  [:steam_running_out]
}

// Only a mill within 0.01 Hz or 0.0005 bar of a limit may be judged either way.
fn expect_plain_verdict(changes: [Change], tripped: Size?) {
  mill = varied(changes)
  ran = outcome(changes, tripped)
  watch = ran.watch
  if watch.steam_lost_ms is not none or watch.collapse is not none or not watch.has_settled() {
    return
  }

  var allowed = List<List<Failure>>()
  for slack_hz in [0.0, -0.01, 0.01] {
    for slack_bar in [0.0, -0.0005, 0.0005] {
      if allowed.has(ran.failures) { break }
      allowed.push_unique(plain_verdict(mill, tripped, ran, slack_hz, slack_bar))
    }
  }

  expect allowed.has(ran.failures)
}

table Drum | kg_per_bar: Int {
  small    | 30
  usual    | 120
  large    | 300
  huge     | 2000
}

table Length | ms: Int {
  short      | 2500
  usual      | 20_000
  odd        | 21_000
  long       | 180_000
}

table Governors | droop_percent: F64 {
  calm          | 4.0
  lively        | 1.5
  hunting       | 0.8
}

type Dispatch = Int where 3 <= it <= 8
type Headroom = Int where 0 <= it <= 20
type MinBar = Int where 50 <= it <= 58

test "a scenario gets the verdict and the reason that a longer run gives it" (
  a: Dispatch,
  b: Dispatch,
  tripped: GeneratorPosition?,
  exponent: SpeedExponent,
  governors: Governors,
  drum: Drum,
  headroom: Headroom,
  min_bar: MinBar,
  length: Length,
  uses_pressure_stage: Bool,
) {
  set_time_limit(120s)
  changes = [
    pressure_stage,
    listing("steam", if uses_pressure_stage { ["irrigation"] } else { [] }),
    generating("A", a),
    generating("B", b),
    set("loads.*.speed_exponent", exponent),
    set("generators.*.droop_percent", governors.droop_percent),
    set("duration_ms", length.ms),
    set("boiler.storage_kg_per_bar", drum.kg_per_bar),
    set("boiler.max_t_per_h", 36 + 5 * a + 6 * b + headroom),
    set("limits.min_bar", min_bar),
  ]
  expect_plain_verdict(changes, tripped)
}

const spare_generator = """
  \{"name": "spare", "rated_mva": 5, "inertia_s": 2, "max_mw": 4, "droop_percent": 4,
    "governor_lag_s": 0.02, "turbine_lag_s": 0.3, "steam_t_per_mwh": 8}
  """

// From well damped, through swings that barely die out, to hunting.
type LagTenths = Int where 3 <= it <= 12

test "a band that is 0.01 Hz from the swings is judged rightly, whatever generator stands idle" (
  a: Dispatch,
  exponent: SpeedExponent,
  lag: LagTenths,
  prefers_lower_edge: Bool,
) {
  set_time_limit(120s)
  changes = lags("*", F64(lag) / 10.0, 0.8) + [
    no_shedding,
    generating("A", F64(a) - 0.5),
    set("loads.*.speed_exponent", exponent),
    set("limits.min_hz", 40),
    set("limits.max_hz", 80),
    set("limits.settled_for_ms", 0),
    set("duration_ms", 5000),
    set("step_ms", 1),
  ]
  var plant = plant_at_end(varied(changes), none, outcome(changes)), lowest = 60.0, highest = 60.0
  for _ in 0..600_000 {
    plant.step()
    lowest = min(lowest, plant.hz())
    highest = max(highest, plant.hz())
  }

  // A band has to hold the nominal frequency, which these mills needn't rise to.
  is_lower_edge = prefers_lower_edge or highest < 60.02
  for room in [0.01, -0.01] {
    banded = changes + [
      set("limits.settled_min_hz", if is_lower_edge { lowest - room } else { 40.0 }),
      set("limits.settled_max_hz", if is_lower_edge { 80.0 } else { highest + room }),
    ]
    ran = outcome(banded)
    expect ran.survives() == (room > 0.0)
    expect outcome(banded + [add_first("generators", spare_generator)]).failures == ran.failures
  }
}
