// The course that a plant takes when it is left alone. A search follows thousands of these for
// minutes on end, which would be too slow in a run's steps, and a run's method makes a lightly
// damped swing grow if its steps are long. So this takes Runge-Kutta steps, each as long as its
// estimated error allows.
import ./plant { Plant, bar_at, speed_at }

// A step's error may be this share of how far it moves the plant. It's a share so that a swing
// grows or dies at the right rate even while it is tiny.
const tolerance = 1e-4

// A plant at rest moves by less than this, from rounding alone.
const noise = 1e-12

// Longer steps would add up enough rounding to disturb a plant that is exactly in balance.
const longest_ms = 500

// A length of time, and the extremes within it.
pub data Span { ms: Int, lowest_hz: F64, highest_hz: F64, lowest_bar: F64 }

// A state of the plant, and how fast each of its values is changing.
data Point { state: List<F64>, rates: List<F64> }

pub type Course {
  plant: Plant,
  weights: List<F64>,
  now: Point,
  next: Point,       // Where the step that was last tried would end.
  stage: Point,      // Scratch space.
  step_ms: Int = 1,  // The length to try next.
}
  claim @step_ms >= 1

pub fn Course.new(plant: Plant) -> Course {
  var now = Point { state: plant.state(), rates: plant.state() }
  plant.find_rates(now.state, edit now.rates)
  Course { plant, weights: plant.full_scale().map(full => 1.0 / full), now, next: now, stage: now }
}

// Takes one step, of at most `most_ms`. If `is_quiet` rejects its span, the step is 1 ms long, so
// that what happens first is seen first.
pub fn Course.advance(edit self, most_ms: Int, is_quiet: fn(Span) -> Bool) -> Span {
  require most_ms >= 1
  claim 1 <= result.ms <= most_ms

  var ms = min(@step_ms, most_ms)
  loop {
    error = @try_step(F64(ms) / 1000.0)
    span = @span(ms)
    if ms == 1 or (error <= 1.0 and is_quiet(span)) {
      swap(edit @now, edit @next)
      growth = min(0.9 / error.sqrt().sqrt(), 2.0)
      @step_ms = (F64(ms) * growth).ceil().to_int_clamped(1, longest_ms)
      return span
    }

    ms /= 2
  }
}

// Works out `next` by the classical method of order four, and returns its error as a share of what
// is allowed. That goes by a method of order three, which has the rates at `next` as its last
// stage.
fn Course.try_step(edit self, seconds: F64) -> F64 {
  for at, value in @now.state {
    @next.state[at] = value + @now.rates[at] * (seconds / 6.0)
    @stage.state[at] = value + @now.rates[at] * (seconds / 2.0)
  }

  for (share, reach) in [(1.0 / 3.0, 0.5), (1.0 / 3.0, 1.0), (1.0 / 6.0, 1.0)] {
    @plant.find_rates(@stage.state, edit @stage.rates)
    for at, rate in @stage.rates {
      @next.state[at] += rate * (seconds * share)
      @stage.state[at] = @now.state[at] + rate * (seconds * reach)
    }
  }

  @next.state[bar_at] = @plant.vented(@next.state[bar_at])
  @plant.find_rates(@next.state, edit @next.rates)
  var gap = 0.0, moved = 0.0
  for at, weight in @weights {
    gap += (@next.rates[at] - @stage.rates[at]).abs() * weight
    moved += (@next.state[at] - @now.state[at]).abs() * weight
  }

  gap * (seconds / 6.0) / (moved * tolerance + noise)
}

fn Course.span(self, ms: Int) -> Span {
  (slowest, fastest) = @extremes(speed_at, ms)
  Span {
    ms,
    lowest_hz: slowest * @plant.nominal_hz,
    highest_hz: fastest * @plant.nominal_hz,
    lowest_bar: @extremes(bar_at, ms).0,
  }
}

// The lowest and highest of one value after `now` and up to `next`. If it turns on the way, its
// rate is taken to change evenly.
fn Course.extremes(self, at: Size, ms: Int) -> (F64, F64) {
  end = @next.state[at]
  (first_rate, last_rate) = (@now.rates[at], @next.rates[at])
  if not (first_rate * last_rate < 0.0) { return (end, end) }

  seconds_to_turn = F64(ms) / 1000.0 * first_rate / (first_rate - last_rate)
  turn = @now.state[at] + first_rate * seconds_to_turn / 2.0
  (min(turn, end), max(turn, end))
}
