// A run is short beside a boiler's lag, so one mustn't pass just because it ended in time. This
// follows the plant past the end of its run, with no stage acting, to see whether it meets trouble.
import ./course { Course, Span }
import ./equipment { Limits }
import ./failure { Failure }
import ./plant { Plant }

const fewest_minutes = 10
const most_minutes = 60

// The pressure is falling if a minute's lowest is more than this below the previous minute's.
const falling_bar = 0.005

// The limits, and the highest settings of the stages that still have a load to shed.
pub data Bounds { limits: Limits, stage_hz: F64?, stage_bar: F64? }

spec fn Bounds.holds(self, span: Span) -> Bool {
  span.lowest_bar >= @limits.min_bar
    and span.lowest_hz >= @limits.settled_min_hz
    and span.highest_hz <= @limits.settled_max_hz
    and not (@stage_hz is some(hz) and span.lowest_hz < hz)
    and not (@stage_bar is some(bar) and span.lowest_bar < bar)
}

// These are written so that a value that isn't a number is trouble.
fn Bounds.trouble_in(self, span: Span) -> Failure? {
  claim (result is none) == @holds(span)

  if not (span.lowest_bar >= @limits.min_bar) { return :steam_running_out }
  if not (span.lowest_hz >= @limits.settled_min_hz) { return :drifting }
  if not (span.highest_hz <= @limits.settled_max_hz) { return :drifting }
  if @stage_hz is some(below) and span.lowest_hz < below { return :about_to_shed }
  if @stage_bar is some(below) and span.lowest_bar < below { return :about_to_shed }
  none
}

// A minute ends early if it meets trouble.
data Minute { lowest_bar: F64, trouble: Failure?, spans: ProofOnly<List<Span>> }

// Whether all of it was followed, and none of it was out of bounds.
spec fn Minute.is_quiet(self, bounds: Bounds) -> Bool {
  @spans.sum(span => span.ms) == 60_000 and every span in @spans { bounds.holds(span) }
}

fn follow_minute(edit course: Course, bounds: Bounds) -> Minute {
  claim if result.trouble is none {
    result.is_quiet(bounds)
  } else {
    any span in result.spans { not bounds.holds(span) }
  }

  // Its lowest pressure is that of its spans.
  claim every span in result.spans { not (span.lowest_bar < result.lowest_bar) }
  claim identical(result.lowest_bar, F64.infinity())
    or any span in result.spans { identical(span.lowest_bar, result.lowest_bar) }

  var minute = Minute { lowest_bar: F64.infinity(), trouble: none, spans: proof_only([]) }
  var left_ms = 60_000
  while left_ms > 0 and minute.trouble is none {
    invariant left_ms >= 0 and minute.spans.sum(span => span.ms) + left_ms == 60_000
    invariant (minute.trouble is none) == every span in minute.spans { bounds.holds(span) }

    span = course.advance(left_ms, tried => bounds.trouble_in(tried) is none)
    left_ms -= span.ms
    if span.lowest_bar < minute.lowest_bar { minute.lowest_bar = span.lowest_bar }
    minute.trouble = bounds.trouble_in(span)
    minute.spans = proof_only(minute.spans + [span])
  }

  minute
}

pub type Aftermath { pub readonly failure: Failure?, minutes: ProofOnly<List<Minute>> }

// Whether the pressure wasn't falling in this minute, counting from 1.
spec fn is_level(minutes: [Minute], count: Int) -> Bool {
  2 <= count <= minutes.size
    and minutes[count - 2].lowest_bar - minutes[count - 1].lowest_bar <= 0.005
}

pub fn follow(plant: Plant, bounds: Bounds) -> Aftermath {
  // A survivor meets no trouble for ten minutes, nor until its pressure has stopped falling.
  claim if result.failure is none {
    result.minutes.size >= 10
      and is_level(result.minutes, result.minutes.size)
      and every minute in result.minutes { minute.is_quiet(bounds) }
  }

  // A failure has met trouble, or its pressure is still falling after an hour.
  claim if result.failure is not none {
    (result.minutes.last() is some(minute) and any span in minute.spans { not bounds.holds(span) })
      or (result.minutes.size == 60 and not is_level(result.minutes, 60))
  }

  // Nothing counts that comes after the hour, or after the pressure has stopped falling.
  claim result.minutes.size <= 60
  claim every count in 10..result.minutes.size { not is_level(result.minutes, count) }

  var course = Course(plant), previous_bar = F64.infinity()
  var minutes: ProofOnly<List<Minute>> = proof_only([])
  for count in 1..most_minutes + 1 {
    invariant minutes.size == count - 1 and every minute in minutes { minute.is_quiet(bounds) }
    invariant if count > 1 { identical(previous_bar, minutes[count - 2].lowest_bar) }
    invariant every earlier in 10..count { not is_level(minutes, earlier) }

    minute = follow_minute(edit course, bounds)
    minutes = proof_only(minutes + [minute])
    has_leveled = count >= fewest_minutes and previous_bar - minute.lowest_bar <= falling_bar
    if minute.trouble is not none or has_leveled {
      return Aftermath { failure: minute.trouble, minutes }
    }

    previous_bar = minute.lowest_bar
  }

  Aftermath { failure: :steam_running_out, minutes }
}
