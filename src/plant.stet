// The physics of the island: one bus, on which every rotor turns together, and one steam header.
// Speed is a fraction of nominal. Powers are in MW, and steam flows in t/h.
//
// The physics is here twice. `Plant.step` moves a run on by the study's fixed step, at which relays
// read and breakers open. `Plant.find_rates`, in plant_rates.stet, gives the same equations as
// rates, so that a Course can follow the minutes after a run in far longer strides. A change to one
// belongs in both. Keep them apart, since course.tests checks one by the other.
part plant_rates

import ./equipment { Boiler, Generator, SpeedExponent }
import ./study { Case, Study }

// A generator that is running.
data Unit {
  position: Size,  // In the study's generators.
  setpoint_mw: F64,
  max_mw: F64,
  gain_mw: F64,
  stored_mj: F64,
  steam_t_per_mwh: F64,
  governor_lag_s: F64,
  turbine_lag_s: F64,
  governor_share: F64,
  turbine_share: F64,
  valve_mw: F64,  // The valve's opening, as the power that it passes at the boiler's setpoint.
  shaft_mw: F64,
}

// How much of the way to its input a first-order lag moves in one step.
fn lag_share(lag_s: F64, step_s: F64) -> F64 { 1.0 - (-step_s / lag_s).exp() }

fn Unit.new(position: Size, generator: Generator, mw: F64, step_s: F64) -> Unit {
  Unit {
    position,
    setpoint_mw: mw,
    max_mw: generator.max_mw,
    gain_mw: generator.gain_mw(),
    stored_mj: generator.stored_mj(),
    steam_t_per_mwh: generator.steam_t_per_mwh,
    governor_lag_s: generator.governor_lag_s,
    turbine_lag_s: generator.turbine_lag_s,
    governor_share: lag_share(generator.governor_lag_s, step_s),
    turbine_share: lag_share(generator.turbine_lag_s, step_s),
    valve_mw: mw,
    shaft_mw: mw,
  }
}

// The droop line, between a shut valve and a wide open one.
fn Unit.asked_mw(self, speed: F64) -> F64 {
  (@setpoint_mw + @gain_mw * (1.0 - speed)).clamp(0.0, @max_mw)
}

// A load that is connected and running.
data Feeder {
  position: Size,
  mw: F64,
  stored_mj: F64,
  speed_exponent: SpeedExponent,
  steam_t_per_h: F64,
}

// What some feeders add up to.
data Demand { mw_by_exponent: [F64; 4], stored_mj: F64 }

fn Demand.new(feeders: [Feeder]) -> Demand {
  var mw_by_exponent = [0.0; 4]
  for feeder in feeders { mw_by_exponent[feeder.speed_exponent] += feeder.mw }
  Demand { mw_by_exponent, stored_mj: feeders.sum(feeder => feeder.stored_mj) }
}

pub type Plant {
  pub readonly nominal_hz: F64,
  step_s: F64,
  boiler: Boiler,
  boiler_max_t_per_h: F64,
  pub readonly process_t_per_h: F64,
  firing_share: F64,
  units: List<Unit>,
  feeders: List<Feeder>,
  demand: Demand,
  speed: F64 = 1.0,
  made_t_per_h: F64 = 0.0,
  pub readonly bar: F64,
}
  // The rotors carry just the loads that are still connected.
  claim identical(@demand, Demand(@feeders))

pub spec fn Plant.has_generator(self, position: Int) -> Bool {
  any unit in @units { unit.position == position }
}

pub spec fn Plant.has_load(self, position: Int) -> Bool {
  any feeder in @feeders { feeder.position == position }
}

// Whether each connected load has the steam that the case gives it.
pub spec fn Plant.has_load_steam_of(self, case: Case) -> Bool {
  every feeder in @feeders {
    feeder.position < case.load_steam_t_per_h.size
      and identical(feeder.steam_t_per_h, case.load_steam_t_per_h[feeder.position])
  }
}

// The steady state at the moment of separation. Whatever the grid was taking or giving is now a
// surplus or a deficit.
pub fn Plant.new(mill: Study, case: Case) -> Plant {
  proved require case.lines_up_with(mill.generators, mill.loads)
  claim every at in 0..mill.generators.size {
    result.has_generator(at) == (case.generation_mw[at] is not none)
  }

  claim every at in 0..mill.loads.size { result.has_load(at) == (F64(case.load_mw[at]) != 0.0) }
  claim identical(result.process_t_per_h, case.process_steam_t_per_h)
  claim result.has_load_steam_of(case)

  step_s = F64(mill.step_ms) / 1000.0
  var units = List<Unit>(), feeders = List<Feeder>()
  for position, generator in mill.generators {
    invariant every unit in units {
      unit.position < position and case.generation_mw[unit.position] is not none
    }

    if case.generation_mw[position] is some(mw) {
      units.push(Unit(position, generator, mw, step_s))
    }
  }

  for position, load in mill.loads {
    invariant every feeder in feeders {
      feeder.position < position and F64(case.load_mw[feeder.position]) != 0.0
    }

    mw = F64(case.load_mw[position])
    if mw == 0.0 { continue }

    // A lightly loaded motor has the same rotor, so inertia goes by the load's own `mw`.
    stored_mj = load.inertia_s * F64(load.mw)
    feeders.push(Feeder {
      position,
      mw,
      stored_mj,
      speed_exponent: load.speed_exponent,
      steam_t_per_h: case.load_steam_t_per_h[position],
    })
  }

  var plant = Plant {
    nominal_hz: mill.nominal_hz,
    step_s,
    boiler: mill.boiler,
    boiler_max_t_per_h: case.boiler_max_t_per_h,
    process_t_per_h: case.process_steam_t_per_h,
    firing_share: lag_share(mill.boiler.firing_lag_s, step_s),
    units,
    feeders,
    demand: Demand(feeders),
    bar: mill.boiler.setpoint_bar,
  }

  plant.made_t_per_h = plant.drawn_t_per_h()
  plant
}

pub fn Plant.trip_generator(edit self, position: Size) {
  claim every at: Size {
    @has_generator(at) == ((old self).has_generator(at) and at != position)
  }

  claim every at: Size { @has_load(at) == (old self).has_load(at) }

  @units.retain(unit => unit.position != position)
  if @units.is_empty() {
    panic("the last generator's trip is a blackout, and isn't simulated")
  }
}

// The load takes its motors' inertia with it, and its part of the process steam.
pub fn Plant.shed_load(edit self, position: Size) {
  claim every at: Size {
    @has_load(at) == ((old self).has_load(at) and at != position)
  }

  claim every at: Size { @has_generator(at) == (old self).has_generator(at) }

  // Only a load that was still connected frees any steam.
  claim every feeder in @feeders {
    any before in old @feeders { identical(feeder, before) }
  }

  claim if (old self).has_load(position) {
    any feeder in old @feeders {
      feeder.position == position
        and identical(@process_t_per_h, old @process_t_per_h - feeder.steam_t_per_h)
    }
  } else {
    identical(@process_t_per_h, old @process_t_per_h)
  }

  if @feeders.first_where(feeder => feeder.position == position) is some(shed) {
    @process_t_per_h -= shed.steam_t_per_h
  }

  @feeders.retain(feeder => feeder.position != position)
  @demand = Demand(@feeders)
}

pub fn Plant.hz(self) -> F64 { @speed * @nominal_hz }

fn Plant.load_mw(self, speed: F64) -> F64 {
  terms = @demand.mw_by_exponent
  terms[0] + speed * (terms[1] + speed * (terms[2] + speed * terms[3]))
}

// The steam that the process and the turbines take at this pressure. The flow through each valve is
// in proportion to the pressure, and `turbines_t_per_h` is theirs at the setpoint.
fn Plant.drawn_at(self, turbines_t_per_h: F64, bar: F64) -> F64 {
  (@process_t_per_h + turbines_t_per_h) * (bar / @boiler.setpoint_bar)
}

fn Plant.drawn_t_per_h(self) -> F64 {
  @drawn_at(@units.sum(unit => unit.valve_mw * unit.steam_t_per_mwh), @bar)
}

// The shortfall, in t/h, that lowers the pressure by one bar in a second.
fn Plant.storage(self) -> F64 { @boiler.storage_kg_per_bar * 3.6 }

// The firing follows the steam that is drawn, plus a correction for the pressure. That correction's
// gain gives the loop a damping ratio of 0.7, as a well tuned controller has.
fn Plant.asked_t_per_h(self, drawn: F64, bar: F64) -> F64 {
  correction = (@boiler.setpoint_bar - bar) * (@storage() / (2.0 * @boiler.firing_lag_s))
  (drawn + correction).clamp(0.0, @boiler_max_t_per_h)
}

// The safety valves vent whatever would raise the pressure above their setting.
pub fn Plant.vented(self, bar: F64) -> F64 { bar.clamp(0.0, @boiler.relief_bar) }

// Moves on by one of the study's steps.
pub fn Plant.step(edit self) {
  claim every at: Size { @has_load(at) == (old self).has_load(at) }
  claim every at: Size { @has_generator(at) == (old self).has_generator(at) }

  @step_rotors()
  @step_steam()
}

// The governor acts on the speed at the start of the step, and the turbine on the valve at its end.
// Those two errors of half a step cancel, so keep them in this order.
fn Plant.step_rotors(edit self) {
  claim @units.size == old @units.size
  claim every at in 0..@units.size { @units[at].position == old @units[at].position }

  speed = @speed
  pressure = @bar / @boiler.setpoint_bar
  var mean_shaft_mw = 0.0, stored_mj = @demand.stored_mj
  for edit unit in @units {
    unit.valve_mw += (unit.asked_mw(speed) - unit.valve_mw) * unit.governor_share
    change_mw = (unit.valve_mw * pressure - unit.shaft_mw) * unit.turbine_share
    mean_shaft_mw += unit.shaft_mw + change_mw / 2.0
    unit.shaft_mw += change_mw
    stored_mj += unit.stored_mj
  }

  // The swing equation, as a balance of kinetic energy. Rotors with none left have stopped.
  gained_mj = (mean_shaft_mw - @load_mw(speed)) * @step_s
  @speed = max(speed * speed + gained_mj / stored_mj, 0.0).sqrt()
}

fn Plant.step_steam(edit self) {
  drawn = @drawn_t_per_h()
  @made_t_per_h += (@asked_t_per_h(drawn, @bar) - @made_t_per_h) * @firing_share
  @bar = @vented(@bar + (@made_t_per_h - drawn) * (@step_s / @storage()))
}
