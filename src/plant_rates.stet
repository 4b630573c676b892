// The plant as a flat list of numbers, its *state*, and the rates at which they change. That is the
// form in which a Course solves it.
part of plant

// Positions in a state. From `units_at` on, it has each unit's valve and then its shaft power.
pub const speed_at = 0
pub const bar_at = 1
const made_at = 2
const units_at = 3

// All that changes in a step.
pub fn Plant.state(self) -> List<F64> {
  [@speed, @bar, @made_t_per_h] + @units.flat_map(unit => [unit.valve_mw, unit.shaft_mw])
}

// What each value of a state is measured against.
pub fn Plant.full_scale(self) -> List<F64> {
  [1.0, @boiler.setpoint_bar, @boiler_max_t_per_h]
    + @units.flat_map(unit => [unit.max_mw, unit.max_mw])
}

// How much each value of this state changes in a second. These are the equations that `step`
// solves. A search spends most of its time here, and is slower if this isn't inline.
pub inline fn Plant.find_rates(self, state: [F64], edit rates: [F64]) {
  speed = state[speed_at]
  bar = @vented(state[bar_at])
  pressure = bar / @boiler.setpoint_bar
  var total_mw = 0.0, turbines_t_per_h = 0.0, stored_mj = @demand.stored_mj
  for index, unit in @units {
    at = units_at + 2 * index
    (valve_mw, shaft_mw) = (state[at], state[at + 1])
    rates[at] = (unit.asked_mw(speed) - valve_mw) / unit.governor_lag_s
    rates[at + 1] = (valve_mw * pressure - shaft_mw) / unit.turbine_lag_s
    total_mw += shaft_mw
    turbines_t_per_h += valve_mw * unit.steam_t_per_mwh
    stored_mj += unit.stored_mj
  }

  drawn = @drawn_at(turbines_t_per_h, bar)
  rates[speed_at] = (total_mw - @load_mw(speed)) / (2.0 * stored_mj * speed)
  rates[bar_at] = (state[made_at] - drawn) / @storage()
  rates[made_at] = (@asked_t_per_h(drawn, bar) - state[made_at]) / @boiler.firing_lag_s
}
