// Watches the frequency and the pressure through one run, and remembers every limit that was
// crossed.
import ./equipment { Limits, Quantity }

pub data Reading { ms: Int, hz: F64, bar: F64 }

pub fn Reading.value(self, quantity: Quantity) -> F64 {
  match quantity {
    :frequency => @hz
    :pressure => @bar
  }
}

pub spec fn Reading.is_in_band(self, limits: Limits) -> Bool {
  limits.settled_min_hz <= @hz <= limits.settled_max_hz
}

pub type Watch {
  pub readonly limits: Limits,
  pub readonly latest: Reading,
  pub readonly slowest: Reading,
  pub readonly fastest: Reading,
  pub readonly lowest_bar: F64,
  pub readonly steam_lost_ms: Int? = none,
  pub readonly collapse: Reading? = none,  // The first reading at which the generators would trip.
  pub readonly last_unsettled_ms: Int? = none,
  pub readonly readings: ProofOnly<List<Reading>> = proof_only([]),
}
  claim (@steam_lost_ms is none) == every reading in @readings { reading.bar >= @limits.min_bar }
  claim (@collapse is none)
    == every reading in @readings { @limits.min_hz <= reading.hz <= @limits.max_hz }

  // The readings are in order of time.
  claim if @readings.last() is some(last) { identical(@latest, last) }
  claim every reading in @readings { reading.ms <= @latest.ms }

  // `last_unsettled_ms` is the time of the last reading outside the settled band.
  claim every reading in @readings {
    reading.is_in_band(@limits) or (@last_unsettled_ms is some(ms) and reading.ms <= ms)
  }
  claim if @last_unsettled_ms is some(ms) {
    any reading in @readings { reading.ms == ms and not reading.is_in_band(@limits) }
  }

  // Each extreme was really read, and no reading is beyond it.
  claim if @readings.is_empty() {
    identical(@slowest, @latest)
      and identical(@fastest, @latest)
      and identical(@lowest_bar, @latest.bar)
  } else {
    (any reading in @readings { identical(reading, @slowest) })
      and (any reading in @readings { identical(reading, @fastest) })
      and (any reading in @readings { identical(reading.bar, @lowest_bar) })
  }
  claim every reading in @readings {
    not (reading.hz < @slowest.hz or reading.hz > @fastest.hz or reading.bar < @lowest_bar)
  }

// A run ends at a collapse, so this many of its readings were taken with the generators running.
pub spec fn Watch.running_steps(self) -> Int {
  if @collapse is none { @readings.size } else { @readings.size - 1 }
}

// `start` only gives the extremes their first values, so record it too.
pub fn Watch.new(limits: Limits, start: Reading) -> Watch {
  claim identical(result.limits, limits) and result.readings.is_empty()

  Watch { limits, latest: start, slowest: start, fastest: start, lowest_bar: start.bar }
}

pub fn Watch.record(edit self, reading: Reading) {
  proved require if @readings.is_empty() {
    identical(reading, @latest)
  } else {
    reading.ms >= @latest.ms
  }

  claim identical(@readings, old @readings + [reading]) and identical(@limits, old @limits)

  @readings = proof_only(@readings + [reading])
  @latest = reading
  if reading.hz < @slowest.hz { @slowest = reading }
  if reading.hz > @fastest.hz { @fastest = reading }
  if reading.bar < @lowest_bar { @lowest_bar = reading.bar }

  // These are written so that a reading that isn't a number fails them.
  has_steam = reading.bar >= @limits.min_bar
  is_running = @limits.min_hz <= reading.hz <= @limits.max_hz
  is_settled = @limits.settled_min_hz <= reading.hz <= @limits.settled_max_hz
  if not has_steam and @steam_lost_ms is none { @steam_lost_ms = reading.ms }
  if not is_running and @collapse is none { @collapse = reading }
  if not is_settled { @last_unsettled_ms = reading.ms }
}

// Whether the frequency has been in the settled band for as long as the limits ask.
pub fn Watch.has_settled(self) -> Bool {
  claim result == every reading in @readings {
    if reading.ms >= @latest.ms - @limits.settled_for_ms { reading.is_in_band(@limits) }
  }

  unsettled_ms = @last_unsettled_ms else return true
  @latest.ms - unsettled_ms > @limits.settled_for_ms
}
