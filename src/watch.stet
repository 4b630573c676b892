// Watches the frequency and the pressure through one run, and remembers every limit that was
// crossed.
import ./equipment { Limits }

pub data Reading { ms: Int, hz: F64, bar: F64 }

pub type Watch {
  pub readonly limits: Limits,
  pub readonly latest: Reading,
  pub readonly slowest: Reading,
  pub readonly fastest: Reading,
  pub readonly lowest_bar: F64,
  pub readonly steam_lost_ms: Int? = none,
  pub readonly collapse: Reading? = none,  // The first reading at which the generators would trip.
  pub readonly last_unsettled_ms: Int? = none,
  pub readonly readings: ProofOnly<List<Reading>> = proof_only([]),
}
  claim (@steam_lost_ms is none) == every reading in @readings { reading.bar >= @limits.min_bar }
  claim (@collapse is none)
    == every reading in @readings { @limits.min_hz <= reading.hz <= @limits.max_hz }

pub spec fn Watch.frequencies(self) -> [F64] { @readings.map(reading => reading.hz) }

// A run ends at a collapse, so this many of its readings were taken with the generators running.
pub spec fn Watch.running_steps(self) -> Int {
  if @collapse is none { @readings.size } else { @readings.size - 1 }
}

// `start` only gives the extremes their first values, so record it too.
pub fn Watch.new(limits: Limits, start: Reading) -> Watch {
  claim identical(result.limits, limits) and result.readings.is_empty()

  Watch { limits, latest: start, slowest: start, fastest: start, lowest_bar: start.bar }
}

pub fn Watch.record(edit self, reading: Reading) {
  claim identical(@readings, old @readings + [reading]) and identical(@limits, old @limits)

  @readings = proof_only(@readings + [reading])
  @latest = reading
  if reading.hz < @slowest.hz { @slowest = reading }
  if reading.hz > @fastest.hz { @fastest = reading }
  if reading.bar < @lowest_bar { @lowest_bar = reading.bar }

  // These are written so that a reading that isn't a number fails them.
  has_steam = reading.bar >= @limits.min_bar
  is_running = @limits.min_hz <= reading.hz <= @limits.max_hz
  is_settled = @limits.settled_min_hz <= reading.hz <= @limits.settled_max_hz
  if not has_steam and @steam_lost_ms is none { @steam_lost_ms = reading.ms }
  if not is_running and @collapse is none { @collapse = reading }
  if not is_settled { @last_unsettled_ms = reading.ms }
}

// Whether the frequency has been in the settled band for as long as the limits ask.
pub fn Watch.has_settled(self) -> Bool {
  unsettled_ms = @last_unsettled_ms else return true
  @latest.ms - unsettled_ms > @limits.settled_for_ms
}
