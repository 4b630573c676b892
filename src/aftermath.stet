// A run is short beside a boiler's lag, so one mustn't pass just because it ended in time. This
// follows the plant past the end of its run, with no stage acting, to see whether it meets trouble.
import ./equipment { Limits }
import ./plant { Plant }
import ./relay
import ./run { Failure }
import ./study { Step, Study }

const fewest_minutes = 10
const most_minutes = 60

// The pressure is falling if a minute's lowest is more than this below the previous minute's.
const falling_bar = 0.005

// The limits, and the highest settings of the stages that still have a load to shed.
pub data Bounds { limits: Limits, stage_hz: F64?, stage_bar: F64? }

// These are written so that a value that isn't a number is trouble.
fn Bounds.trouble_at(self, hz: F64, bar: F64) -> Failure? {
  if not (bar >= @limits.min_bar) { return :steam_running_out }
  if not (@limits.settled_min_hz <= hz <= @limits.settled_max_hz) { return :drifting }
  if @stage_hz is some(below) and hz < below { return :about_to_shed }
  if @stage_bar is some(below) and bar < below { return :about_to_shed }
  none
}

// A minute ends early if it meets trouble.
data Minute { lowest_bar: F64, trouble: Failure? }

fn follow_minute(edit plant: Plant, step_ms: Step, bounds: Bounds) -> Minute {
  var lowest_bar = F64.infinity()
  for _ in 0..relay.steps_for(60_000, step_ms) {
    plant.step()
    lowest_bar = min(lowest_bar, plant.bar)
    trouble = bounds.trouble_at(plant.hz(), plant.bar)
    if trouble is not none { return Minute { lowest_bar, trouble } }
  }

  Minute { lowest_bar, trouble: none }
}

pub fn follow(mill: Study, take at_end: Plant, bounds: Bounds) -> Failure? {
  step_ms = mill.longest_step_ms()
  var plant = at_end, previous_bar = F64.infinity()
  plant.set_step(mill.generators, step_ms)
  for count in 1..=most_minutes {
    minute = follow_minute(edit plant, step_ms, bounds)
    if minute.trouble is not none { return minute.trouble }
    if count >= fewest_minutes and previous_bar - minute.lowest_bar <= falling_bar { return none }
    previous_bar = minute.lowest_bar
  }

  :steam_running_out
}
