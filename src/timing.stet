// A study's times, in whole steps.

// A time that isn't a whole number of steps is rounded up, so that nothing happens early.
pub fn steps_for(ms: Size, step_ms: Size) -> Size {
  require step_ms > 0
  claim result * step_ms >= ms and (result - 1) * step_ms < ms

  ms.ceil_div(step_ms)
}

// When a run's generator trips, and when the run ends. The grid is lost at step 0.
pub data Schedule { step_ms: Size, trip_step: Size, last_step: Size }

pub fn Schedule.new(step_ms: Size, generator_trip_ms: Size, duration_ms: Size) -> Schedule {
  require step_ms > 0

  Schedule {
    step_ms,
    trip_step: steps_for(generator_trip_ms, step_ms),
    last_step: steps_for(duration_ms, step_ms),
  }
}

pub fn Schedule.trip_ms(self) -> Int { @trip_step * @step_ms }
pub fn Schedule.end_ms(self) -> Int { @last_step * @step_ms }
