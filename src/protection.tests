import ./small_mill { Change, add_first, below_bar, below_hz, listing, pressure_stage, set, varied }
import ./study { Study }

fn installed(mill: Study) -> Protection {
  Protection(mill.stages, mill.tables[0].table, mill.cases[0].interlocks, 50)
}

fn Protection.give(edit self, step: Int, hz: F64, bar: F64 = 60.0) {
  @read(step, Reading { ms: step * 50, hz, bar })
}

// The installed table after readings that are 50 ms apart. Its first stage takes 2 steps to trip
// below 59 Hz, its second takes 3 below 58 Hz, and the breakers take 1.
fn after(readings: [F64]) -> Protection {
  mill = varied([])
  var protection = installed(mill)
  for step, hz in readings { protection.give(step, hz) }
  protection
}

test "a stage's loads go when its delay and its breaker time have passed" {
  opening = after([58.5; 3])
  expect opening.breakers.sheds.is_empty() and opening.is_busy()
  open = after([58.5; 4])
  expect open.breakers.sheds == [Shed { step: 3, stage: 0, load: 1 }] and not open.is_busy()
}

test "each stage has its own breaker time, which is rounded up and may be nothing" {
  mill = varied([set("stages.first.breaker_ms", 101), set("stages.second.breaker_ms", 0)])
  var protection = installed(mill)
  for step in 0..9 { protection.give(step, 57.0) }
  expect protection.breakers.sheds.map(shed => (shed.step, shed.load)) == [(3, 2), (3, 3), (5, 1)]
}

test "a recovery doesn't call back a trip" {
  expect after([58.5, 58.5, 58.5, 60.0]).breakers.sheds == [Shed { step: 3, stage: 0, load: 1 }]
}

test "a stage with no loads stays out of the timeline" {
  mill = varied([])
  var protection = Protection(mill.stages, Table.empty(mill.barred), mill.cases[0].interlocks, 50)
  protection.give(0, 50.0)
  expect protection.relay_events.is_empty() and not protection.is_busy()
}

table Dip  | hz: F64 {
  normal   | 60.0
  low      | 58.5
  very_low | 57.0
}

test "sheds what a search of the readings finds" (dips: List<(Dip, Bool)>) {
  var readings = List<F64>()
  for (dip, is_long) in dips {
    readings.grow_by(if is_long { 3 } else { 1 }, dip.hz)
  }

  var expected = List<Shed>()
  for (load, stage, below_hz, delay) in [(1, 0, 59.0, 2), (2, 1, 58.0, 3), (3, 1, 58.0, 3)] {
    for trip in delay..readings.size - 1 {
      if readings[trip - delay..trip + 1].all(hz => hz < below_hz) {
        expected.push(Shed { step: trip + 1, stage, load })
        break
      }
    }
  }

  expect after(readings).breakers.sheds == expected.sorted_by(shed => shed.step)
}

test "each stage reads its own quantity, and not the other" {
  mill = varied([pressure_stage, listing("second", []), listing("steam", ["irrigation"])])
  (hz, bar, shed) = each(
    (50.0, 59.0, Shed { step: 3, stage: 0, load: 1 }),
    (59.0, 50.0, Shed { step: 6, stage: 2, load: 3 }),
  )
  var protection = installed(mill)
  for step in 0..9 { protection.give(step, hz, bar) }
  expect protection.breakers.sheds == [shed]
}

// The step at which a stage's breakers open, if its quantity is low at these steps.
fn opening_step(is_low: [Bool], stage: Stage) -> Int? {
  delay = stage.delay_ms / 50
  for trip in delay..is_low.size - stage.breaker_ms / 50 {
    if not is_low[trip - delay..trip + 1].has(false) { return trip + stage.breaker_ms / 50 }
  }

  none
}

test "a load on two stages goes once, with the breakers that open first" (
  dips: List<(Bool, Bool, Bool)>,
  is_pressure_first: Bool,
) {
  var first_low = List<Bool>(), second_low = List<Bool>()
  for (is_first_low, is_second_low, is_long) in dips {
    first_low.grow_by(if is_long { 3 } else { 1 }, is_first_low)
    second_low.grow_to(first_low.size, is_second_low)
  }

  // The first stage trips sooner and has slower breakers, so a dip in both is a tie.
  mill = varied(
    below_bar(if is_pressure_first { "first" } else { "second" }, 58)
      + [set("stages.first.breaker_ms", 100), listing("first", ["mill", "shredder"])]
  )
  var protection = installed(mill)
  for step in 0..first_low.size {
    one = if first_low[step] { 57.0 } else { 60.0 }
    other = if second_low[step] { 57.0 } else { 60.0 }
    (hz, bar) = if is_pressure_first { (other, one) } else { (one, other) }
    protection.give(step, hz, bar)
  }

  opens = [opening_step(first_low, mill.stages[0]), opening_step(second_low, mill.stages[1])]
  listings: List<(Size, List<Size>)> = [(1, [0]), (2, [0, 1]), (3, [1])]
  var expected = List<Shed>()
  for (load, stages) in listings {
    due = stages.filter_map(stage => Shed { step: try opens[stage], stage, load })
    if due.min_by(shed => (shed.step, shed.stage)) is some(shed) { expected.push(shed) }
  }

  expect protection.breakers.sheds == expected.sorted_by(shed => (shed.step, shed.stage))
}

test "an interlock works one way, and leaves alone a load that has gone" {
  var protection = installed(varied([set("loads.mill.stops_with", "shredder")]))
  for step in 0..9 { protection.give(step, 57.0) }
  expect protection.breakers.sheds == after([57.0; 9]).breakers.sheds
}

type LoadPosition = Int where 0 <= it < 7
type Third = Int where 0 <= it < 3
type Sixth = Int where 0 <= it < 6

// A load that leads itself has no interlock, and stage 2 is no stage. One load in six is essential,
// and one in six is at 0 MW.
data Drawn { leader: LoadPosition, stage: Third, essential_draw: Sixth, stopped_draw: Sixth }

fn Drawn.is_essential(self) -> Bool { @essential_draw == 3 }
fn Drawn.is_running(self) -> Bool { @stopped_draw != 3 }

// The small mill with these loads in front of its own, and a table that lists only them.
fn drawn_mill(loads: [Drawn], second_delay_ms: Int) -> Study {
  var changes = List<Change>(), rows: List<List<Text>> = [[], [], []]
  for at, load in reverse loads {
    name = "L{at}"
    leader: Text? = if load.leader == at { none } else { "L{load.leader}" }
    changes += [
      add_first("loads", "\{\"name\": \"{name}\"}"),
      set("loads.{name}.mw", if load.is_running() { 1 } else { 0 }),
      set("loads.{name}.essential", load.is_essential()),
      set("loads.{name}.stops_with", leader),
    ]
    if not load.is_essential() { rows[load.stage].insert(0, name) }
  }

  varied(
    changes + [
      listing("first", rows[0]),
      listing("second", rows[1]),
      set("stages.second.delay_ms", second_delay_ms),
    ]
  )
}

// How many running links lead up from the load to one that the stage lists.
fn links_to(loads: [Drawn], load: Size, stage: Int) -> Int? {
  var at: Int = load
  for links in 0..loads.size {
    if loads[at].stage == stage and not loads[at].is_essential() { return links }
    if not loads[at].is_running() or not loads[loads[at].leader].is_running() { break }
    at = loads[at].leader
  }

  none
}

test "loads go by stage, then by links from it, then in the study's order" (
  loads: [Drawn; 7],
  is_same_step: Bool,
) {
  var expected = List<(Int, Shed)>()
  for load, drawn in loads {
    for stage in 0..2 {
      links = links_to(loads, load, stage) else continue
      step = if is_same_step { 3 } else { 3 + stage }
      leader: Size? = if links == 0 { none } else { drawn.leader }
      expected.push((links, Shed { step, stage, load, leader }))
      break
    }
  }

  delay_ms = if is_same_step { 100 } else { 150 }
  if expected.any(((_, shed)) => loads[shed.load].is_essential()) {
    expect drawn_mill(loads, delay_ms) fails study.Invalid { .. }
    return
  }

  var protection = installed(drawn_mill(loads, delay_ms))
  for step in 0..9 { protection.give(step, 57.0) }
  expected.sort_by(((links, shed)) => (shed.stage, links, shed.load))
  expect protection.breakers.sheds == expected.map(((_, shed)) => shed)
}
