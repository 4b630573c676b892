import ./samples { pressure_stage, varied }

fn Protection.give(edit self, step: Int, hz: F64, bar: F64 = 60.0) {
  @read(step, Reading { ms: step * 50, hz, bar })
}

// The installed table after readings that are 50 ms apart. Its first stage takes 2 steps to trip
// below 59 Hz, its second takes 3 below 58 Hz, and the breakers take 1.
fn after(readings: [F64]) -> Protection {
  mill = varied([])
  var protection = Protection(mill.stages, mill.tables[0].table, 50)
  for step, hz in readings { protection.give(step, hz) }
  protection
}

test "a stage's loads go when its delay and its breaker time have passed" {
  opening = after([58.5; 3])
  expect opening.breakers.sheds.is_empty() and opening.is_busy()
  open = after([58.5; 4])
  expect open.breakers.sheds == [Shed { step: 3, stage: 0, load: 1 }] and not open.is_busy()
}

test "each stage has its own breaker time, which is rounded up and may be nothing" {
  mill = varied([
    (`100, "breaker_ms": 50`, `100, "breaker_ms": 101`),
    (`150, "breaker_ms": 50`, `150, "breaker_ms": 0`),
  ])
  var protection = Protection(mill.stages, mill.tables[0].table, 50)
  for step in 0..9 { protection.give(step, 57.0) }
  expect protection.breakers.sheds.map(shed => (shed.step, shed.load)) == [(3, 2), (3, 3), (5, 1)]
}

test "a recovery doesn't call back a trip" {
  expect after([58.5, 58.5, 58.5, 60.0]).breakers.sheds == [Shed { step: 3, stage: 0, load: 1 }]
}

test "a stage with no loads stays out of the timeline" {
  mill = varied([])
  var protection = Protection(mill.stages, Table.empty(mill.loads), 50)
  protection.give(0, 50.0)
  expect protection.relay_events.is_empty() and not protection.is_busy()
}

table Dip  | hz: F64 {
  normal   | 60.0
  low      | 58.5
  very_low | 57.0
}

test "sheds what a search of the readings finds" (dips: List<(Dip, Bool)>) {
  var readings = List<F64>()
  for (dip, is_long) in dips {
    readings.grow_by(if is_long { 3 } else { 1 }, dip.hz)
  }

  var expected = List<Shed>()
  for (load, stage, below_hz, delay) in [(1, 0, 59.0, 2), (2, 1, 58.0, 3), (3, 1, 58.0, 3)] {
    for trip in delay..readings.size - 1 {
      if readings[trip - delay..trip + 1].all(hz => hz < below_hz) {
        expected.push(Shed { step: trip + 1, stage, load })
        break
      }
    }
  }

  expect after(readings).breakers.sheds == expected.sorted_by(shed => shed.step)
}

test "each stage reads its own quantity, and not the other" {
  mill = varied([pressure_stage, (`"second": ["shredder", `, `"steam": [`)])
  (hz, bar, shed) = each(
    (50.0, 59.0, Shed { step: 3, stage: 0, load: 1 }),
    (59.0, 50.0, Shed { step: 6, stage: 2, load: 3 }),
  )
  var protection = Protection(mill.stages, mill.tables[0].table, 50)
  for step in 0..9 { protection.give(step, hz, bar) }
  expect protection.breakers.sheds == [shed]
}
