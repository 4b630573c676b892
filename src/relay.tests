// What a relay set at 59 Hz does with readings that are 10 ms apart, each with its time.
fn actions(delay_ms: Size, readings: [F64]) -> List<(Int, Action)> {
  var relay = Relay(59.0, delay_ms, 10), done = List<(Int, Action)>()
  for at, hz in readings {
    if relay.read(hz) is some(action) { done.push((at * 10, action)) }
  }

  done
}

test "a relay trips when its whole delay has passed, and no sooner" {
  expect actions(20, [60.0, 58.0, 58.0]) == [(10, :picks_up)]
  expect actions(20, [60.0, 58.0, 58.0, 58.0]) == [(10, :picks_up), (30, :trips)]
  expect actions(0, [60.0, 58.0]) == [(10, :trips)]
}

test "a delay between two steps is rounded up" {
  expect actions(11, [58.0, 58.0, 58.0]) == [(0, :picks_up), (20, :trips)]
}

test "two dips don't add up, and the setting itself isn't below" {
  expect actions(20, [58.0, 58.0, 59.0, 58.0, 58.0, 58.0])
    == [(0, :picks_up), (20, :resets), (30, :picks_up), (50, :trips)]
}

test "a relay trips only once" { expect actions(0, [58.0, 60.0, 58.0, 58.0]) == [(0, :trips)] }
