import ./small_mill { varied }

// A watch on the small mill after readings that are 10 ms apart. Its settled band is 58.5 to
// 61.5 Hz, its generators run from 56 to 63 Hz, and it needs 50 bar.
fn after(settled_for_ms: equipment.Milliseconds, readings: [F64], bar: F64 = 60.0) -> Watch {
  limits = Limits { ..varied([]).limits, settled_for_ms }
  var watch = Watch(limits, Reading { ms: 0, hz: 60.0, bar: 60.0 })
  for at, hz in readings { watch.record(Reading { ms: at * 10, hz, bar }) }
  watch
}

test "a reading outside the band counts until it is more than settled_for_ms old" {
  readings = [60.0, each(58.49, 61.51), 60.0, 60.0, 60.0]
  expect after(29, readings).has_settled()
  expect not after(30, readings).has_settled()
}

test "leaving the band again starts the time again" {
  expect not after(20, [58.0, 60.0, 60.0, 60.0, 62.0, 60.0, 60.0]).has_settled()
}

test "with a settled_for_ms of 0, only the last reading counts" {
  expect after(0, [58.0, 60.0]).has_settled()
  expect not after(0, [60.0, 58.0]).has_settled()
}

test "a reading exactly at a limit is within it" {
  expect after(20, [58.5, 61.5, 60.0]).has_settled()
  at_limits = after(0, [56.0, 63.0], 50.0)
  expect at_limits.collapse is none and at_limits.steam_lost_ms is none
}

test "a crossed limit keeps the time of its first reading" {
  beyond = each(55.99, 63.01)
  watch = after(0, [60.0, beyond, beyond, 60.0], 49.99)
  expect watch.collapse?.ms == 10 and watch.steam_lost_ms == 0
}
