// A relay with a definite time delay. It reads a frequency or a pressure once in each step.
import ./timing

// Whether the value was below the setting in every reading of the last `delay_steps` steps,
// counting those at both ends.
pub spec fn has_held(readings: [F64], below: F64, delay_steps: Int) -> Bool {
  readings.size > delay_steps
    and every at in readings.size - 1 - delay_steps..readings.size { readings[at] < below }
}

pub type Action = picks_up | resets | trips

pub type Relay {
  pub readonly below: F64,
  pub readonly delay_steps: Size,
  pub readonly has_tripped: Bool = false,
  low_readings: Size = 0,  // How many of the latest readings were below the setting.

  // Every reading until the relay tripped.
  pub readonly readings: ProofOnly<List<F64>> = proof_only([]),
}
  claim @low_readings <= @readings.size
  claim every at in @readings.size - @low_readings..@readings.size { @readings[at] < @below }
  claim if @low_readings < @readings.size {
    not (@readings[@readings.size - @low_readings - 1] < @below)
  }
  claim @has_tripped == (@low_readings > @delay_steps)

pub fn Relay.new(below: F64, delay_ms: Size, step_ms: Size) -> Relay {
  require step_ms > 0
  claim result.delay_steps * step_ms >= delay_ms and identical(result.below, below)
  claim result.delay_steps == delay_ms.ceil_div(step_ms)
  claim result.readings.is_empty() and not result.has_tripped

  Relay { below, delay_steps: timing.steps_for(delay_ms, step_ms) }
}

pub fn Relay.is_timing(self) -> Bool { @low_readings > 0 and not @has_tripped }

// Takes the next reading. A relay that has tripped locks out, and does nothing more.
pub fn Relay.read(edit self, value: F64) -> Action? {
  claim @delay_steps == old @delay_steps and identical(@below, old @below)
  claim if old @has_tripped {
    result is none and @has_tripped
  } else {
    identical(@readings, old @readings + [value])
      and (result == :trips) == has_held(@readings, @below, @delay_steps)
      and (result == :trips) == @has_tripped
  }

  if @has_tripped { return none }

  was_timing = @low_readings > 0
  @readings = proof_only(@readings + [value])
  if not (value < @below) {
    @low_readings = 0
    return if was_timing { :resets } else { none }
  }

  @low_readings += 1
  @has_tripped = @low_readings > @delay_steps
  if @has_tripped { :trips } else if was_timing { none } else { :picks_up }
}
