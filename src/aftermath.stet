// A run is short beside a boiler's lag, so one mustn't pass just because it ended in time. This
// follows the plant past the end of its run, with no stage acting, to see whether it meets trouble.
import ./course { Course, Span }
import ./equipment { Limits }
import ./plant { Plant }
import ./run { Failure }

const fewest_minutes = 10
const most_minutes = 60

// The pressure is falling if a minute's lowest is more than this below the previous minute's.
const falling_bar = 0.005

// The limits, and the highest settings of the stages that still have a load to shed.
pub data Bounds { limits: Limits, stage_hz: F64?, stage_bar: F64? }

// These are written so that a value that isn't a number is trouble.
fn Bounds.trouble_in(self, span: Span) -> Failure? {
  if not (span.lowest_bar >= @limits.min_bar) { return :steam_running_out }
  if not (span.lowest_hz >= @limits.settled_min_hz) { return :drifting }
  if not (span.highest_hz <= @limits.settled_max_hz) { return :drifting }
  if @stage_hz is some(below) and span.lowest_hz < below { return :about_to_shed }
  if @stage_bar is some(below) and span.lowest_bar < below { return :about_to_shed }
  none
}

// A minute ends early if it meets trouble.
data Minute { lowest_bar: F64, trouble: Failure? }

fn follow_minute(edit course: Course, bounds: Bounds) -> Minute {
  var lowest_bar = F64.infinity(), left_ms = 60_000
  while left_ms > 0 {
    span = course.advance(left_ms, tried => bounds.trouble_in(tried) is none)
    left_ms -= span.ms
    lowest_bar = min(lowest_bar, span.lowest_bar)
    trouble = bounds.trouble_in(span)
    if trouble is not none { return Minute { lowest_bar, trouble } }
  }

  Minute { lowest_bar, trouble: none }
}

pub fn follow(plant: Plant, bounds: Bounds) -> Failure? {
  var course = Course(plant), previous_bar = F64.infinity()
  for count in 1..=most_minutes {
    minute = follow_minute(edit course, bounds)
    if minute.trouble is not none { return minute.trouble }
    if count >= fewest_minutes and previous_bar - minute.lowest_bar <= falling_bar { return none }
    previous_bar = minute.lowest_bar
  }

  :steam_running_out
}
