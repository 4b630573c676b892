// The course that a plant takes when it is left alone. A search follows thousands of these for
// minutes on end, which would be too slow in a run's steps, and a run's method makes a lightly
// damped swing grow if its steps are long. So this takes *strides* by a Runge-Kutta method, each as
// long as its estimated error allows. They have nothing to do with the study's `step_ms`.
import ./plant { Plant, bar_at, speed_at }

// A stride's error may be this share of how far it moves the plant. It's a share so that a swing
// grows or dies at the right rate even while it is tiny.
const tolerance = 1e-4

// A plant at rest moves by less than this, from rounding alone.
const noise = 1e-12

// Longer strides would add up enough rounding to disturb a plant that is exactly in balance.
const longest_ms = 500

const third = 1.0 / 3.0
const sixth = 1.0 / 6.0

// A length of time, and the extremes within it.
pub data Span { ms: Int, lowest_hz: F64, highest_hz: F64, lowest_bar: F64 }

// A state of the plant, and how fast each of its values is changing.
data Point { state: List<F64>, rates: List<F64> }

pub type Course {
  plant: Plant,
  weights: List<F64>,  // These put the values of a state on one scale.
  now: Point,
  next: Point,         // Where the stride that was last tried would end.
  probe: Point,        // A point on the way there, at which the rates are sampled.
  stride_ms: Int = 1,  // The length to try next.
}
  claim @stride_ms >= 1

pub fn Course.new(plant: Plant) -> Course {
  var now = Point { state: plant.state(), rates: plant.state() }
  plant.find_rates(now.state, edit now.rates)
  Course { plant, weights: plant.full_scale().map(full => 1.0 / full), now, next: now, probe: now }
}

// Takes one stride, of at most `most_ms`. If `is_quiet` rejects its span, the stride is 1 ms long,
// so that what happens first is seen first.
pub fn Course.advance(edit self, most_ms: Int, is_quiet: fn(Span) -> Bool) -> Span {
  require most_ms >= 1
  claim 1 <= result.ms <= most_ms

  var ms = min(@stride_ms, most_ms)
  loop {
    @try_stride(F64(ms) / 1000.0)
    error = @error(F64(ms) / 1000.0)
    span = @span(ms)
    if ms == 1 or (error <= 1.0 and is_quiet(span)) {
      swap(edit @now, edit @next)
      @stride_ms = stride_after(ms, error)
      return span
    }

    ms /= 2
  }
}

// The estimated error goes as the fourth power of a stride's length, so dividing by its fourth root
// gives a stride that would just be allowed. This aims a tenth short of that, so that few strides
// are tried twice, and at most doubles, since a tiny error says little about a much longer stride.
fn stride_after(ms: Int, error: F64) -> Int {
  growth = min(0.9 / error.sqrt().sqrt(), 2.0)
  (F64(ms) * growth).ceil().to_int_clamped(1, longest_ms)
}

// Works out `next` by the classical method of order four. That samples the rates at the start,
// twice halfway and at the end, and each sample places the probe for the one after it. The middle
// two count for a third of the stride each, and the others for a sixth.
fn Course.try_stride(edit self, seconds: F64) {
  halfway = seconds / 2.0
  for at, rate in @now.rates {
    @next.state[at] = @now.state[at] + rate * (seconds / 6.0)
    @probe.state[at] = @now.state[at] + rate * halfway
  }

  for ahead in [halfway, seconds] {
    @plant.find_rates(@probe.state, edit @probe.rates)
    for at, rate in @probe.rates {
      @next.state[at] += rate * (seconds * third)
      @probe.state[at] = @now.state[at] + rate * ahead
    }
  }

  @plant.find_rates(@probe.state, edit @probe.rates)
  for at, rate in @probe.rates { @next.state[at] += rate * (seconds * sixth) }

  @next.state[bar_at] = @plant.vented(@next.state[bar_at])
  @plant.find_rates(@next.state, edit @next.rates)
}

// The error of the stride that was last tried, as a share of what is allowed. It is the gap to a
// method of order three, which differs only in taking its last sample at `next`.
fn Course.error(self, seconds: F64) -> F64 {
  var gap = 0.0, moved = 0.0
  for at, weight in @weights {
    gap += (@next.rates[at] - @probe.rates[at]).abs() * weight
    moved += (@next.state[at] - @now.state[at]).abs() * weight
  }

  gap * (seconds / 6.0) / (moved * tolerance + noise)
}

fn Course.span(self, ms: Int) -> Span {
  (slowest, fastest) = @extremes(speed_at, ms)
  Span {
    ms,
    lowest_hz: slowest * @plant.nominal_hz,
    highest_hz: fastest * @plant.nominal_hz,
    lowest_bar: @extremes(bar_at, ms).0,
  }
}

// The lowest and highest of one value after `now` and up to `next`. If it turns on the way, its
// rate is taken to change evenly.
fn Course.extremes(self, at: Size, ms: Int) -> (F64, F64) {
  end = @next.state[at]
  (first_rate, last_rate) = (@now.rates[at], @next.rates[at])
  if not (first_rate * last_rate < 0.0) { return (end, end) }

  seconds_to_turn = F64(ms) / 1000.0 * first_rate / (first_rate - last_rate)
  turn = @now.state[at] + first_rate * seconds_to_turn / 2.0
  (min(turn, end), max(turn, end))
}
