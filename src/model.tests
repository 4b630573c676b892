// A plain model of the physics, which shares no code with the plant. It has the swing equation in
// its textbook form, works in hertz and kilograms, and takes Runge-Kutta steps of 1 ms. The relays
// have their own tests, so it sheds a stage's own loads when the real run did. It works out the
// interlocks for itself.
import ./helpers { GeneratorPosition, is_near, outcome }
import ./protection { Shed }
import ./small_mill { Change, at_50_hz, generating, listing, pressure_stage, ring, set, varied }
import ./study { Study }

// A state is the frequency, the pressure, the firing in kg/s, and then each generator's valve and
// power as fractions of its maximum.
fn rates(mill: Study, state: [F64], running: [Bool], connected: [Bool]) -> List<F64> {
  case = mill.cases[0]
  boiler = mill.boiler
  speed = state[0] / mill.nominal_hz
  pressure = state[1] / boiler.setpoint_bar
  var change = List.filled(state.size, 0.0), surplus_mw = 0.0, inertia = 0.0
  var drawn_kg = case.process_steam_t_per_h / 3.6 * pressure
  for at, generator in mill.generators {
    if not running[at] { continue }
    valve = state[3 + 2 * at]
    power = state[4 + 2 * at]
    start = (case.generation_mw[at] else panic("both generators run")) / generator.max_mw
    asked = (start - (speed - 1.0) / (generator.droop_percent / 100.0)).clamp(0.0, 1.0)
    change[3 + 2 * at] = (asked - valve) / generator.governor_lag_s
    change[4 + 2 * at] = (valve * pressure - power) / generator.turbine_lag_s
    surplus_mw += power * generator.max_mw
    inertia += generator.inertia_s * generator.rated_mva
    drawn_kg += valve * pressure * generator.max_mw * generator.steam_t_per_mwh / 3.6
  }

  for at, load in mill.loads {
    if case.load_mw[at] == 0 { continue }
    if not connected[at] {
      drawn_kg -= case.load_steam_t_per_h[at] / 3.6 * pressure
      continue
    }

    surplus_mw -= F64(case.load_mw[at]) * speed.pow(F64(load.speed_exponent))
    inertia += load.inertia_s * F64(load.mw)
  }

  gain = boiler.storage_kg_per_bar / (2.0 * boiler.firing_lag_s)
  firing = (drawn_kg + gain * (boiler.setpoint_bar - state[1])).clamp(0.0, boiler.max_t_per_h / 3.6)
  change[0] = mill.nominal_hz * surplus_mw / (2.0 * inertia * speed)
  change[1] = (state[2] - drawn_kg) / boiler.storage_kg_per_bar
  change[2] = (firing - state[2]) / boiler.firing_lag_s
  change
}

fn moved(state: [F64], change: [F64], seconds: F64) -> List<F64> {
  List.filled_by(state.size, at => state[at] + change[at] * seconds)
}

fn disconnect(mill: Study, edit connected: [Bool], load: Size) {
  if not connected[load] { return }
  connected[load] = false
  load_mw = mill.cases[0].load_mw
  for at, other in mill.loads {
    if other.stops_with == mill.loads[load].name and load_mw[load] != 0 and load_mw[at] != 0 {
      disconnect(mill, edit connected, at)
    }
  }
}

// The state at each millisecond.
fn trace_of(
  mill: Study,
  a: F64,
  b: F64,
  tripped: Size?,
  sheds: [Shed],
  end_ms: Int,
) -> List<List<F64>> {
  steam_kg = (36.0 + 5.0 * a + 6.0 * b) / 3.6
  var state: List<F64> = [mill.nominal_hz, 60.0, steam_kg, a / 10.0, a / 10.0, b / 8.0, b / 8.0]
  var states = [state] + List<List<F64>>(), running = [true; 2], connected = [true; 4]
  for ms in 0..end_ms {
    if ms == mill.generator_trip_ms and tripped is some(at) { running[at] = false }
    for shed in sheds {
      if shed.step * mill.step_ms == ms and shed.leader is none {
        disconnect(mill, edit connected, shed.load)
      }
    }

    k1 = rates(mill, state, running, connected)
    k2 = rates(mill, moved(state, k1, 0.0005), running, connected)
    k3 = rates(mill, moved(state, k2, 0.0005), running, connected)
    k4 = rates(mill, moved(state, k3, 0.001), running, connected)
    mean = List.filled_by(7, at => (k1[at] + 2.0 * k2[at] + 2.0 * k3[at] + k4[at]) / 6.0)
    state = moved(state, mean, 0.001)
    states.push(state)
  }

  states
}

type Dispatch = Int where 0 <= it <= 8
type Exponent = Int where 0 <= it <= 3
type MillLoad = Int where 0 <= it <= 5
type LoadSteam = Int where 0 <= it <= 18

const shredder_on_pressure: List<Change> = [
  pressure_stage,
  set("stages.steam.below_bar", 59.99),
  listing("steam", ["shredder"]),
  listing("second", ["irrigation"]),
]

test "the extremes agree with the plain model's to 0.01 Hz and 0.01 bar" (
  a: Dispatch,
  b: Dispatch,
  exponent: Exponent,
  tripped: GeneratorPosition?,
  mill_mw: MillLoad?,
  is_50_hz: Bool,
  steam: LoadSteam,
  has_pressure_stage: Bool,
  has_ring: Bool,
) {
  set_time_limit(120s)
  var changes: List<Change> = [
    generating("A", a),
    generating("B", b),
    set("loads.mill.steam_t_per_h", steam),
    set("loads.shredder.steam_t_per_h", steam),
    set("loads.mill.inertia_s", 1.5),
    set("loads.mill.speed_exponent", exponent),
    set("boiler.storage_kg_per_bar", 100),
    set("duration_ms", 4000),
    set("generator_trip_ms", 250),
  ]
  if mill_mw is some(mw) { changes.push(set("cases.crush.load_mw.mill", mw)) }
  if is_50_hz { changes += at_50_hz }
  if has_pressure_stage { changes += shredder_on_pressure }
  if has_ring { changes += ring }

  mill = varied(changes)
  ran = outcome(changes, tripped)
  watch = ran.watch
  states = trace_of(mill, F64(a), F64(b), tripped, ran.protection.breakers.sheds, watch.latest.ms)
  var slowest = states[0][0], fastest = states[0][0], lowest_bar = 60.0
  for state in states {
    slowest = min(slowest, state[0])
    fastest = max(fastest, state[0])
    lowest_bar = min(lowest_bar, state[1])
  }

  expect is_near(watch.slowest.hz, slowest, 0.01)
  expect is_near(watch.fastest.hz, fastest, 0.01)
  expect is_near(watch.latest.hz, states[watch.latest.ms][0], 0.01)
  expect is_near(watch.lowest_bar, lowest_bar, 0.01)
}
