import ./samples { is_near, varied }

const trip_b: Size? = 1
const small_drum = (`bar": 1000`, `bar": 30`)
const no_shedding = (`{"first": ["mill"], "second": ["shredder", "irrigation"]}`, `{}`)

// Runs the varied small mill under its installed table.
fn outcome(edits: [(Str, Str)], tripped: Size? = none) -> Outcome {
  mill = varied(edits)
  simulate(mill, Scenario { case: 0, tripped }, mill.tables[0].table)
}

test "a small deficit is survived without shedding" {
  ran = outcome([])
  expect ran.survives() and ran.disruption == 0 and ran.protection.relay_events.is_empty()
  expect 59.0 < ran.watch.slowest.hz < ran.watch.latest.hz and ran.watch.fastest.ms == 0
}

test "a generator trip is survived only by shedding" {
  expect outcome([no_shedding], trip_b).failures is [:underfrequency(_)]
  ran = outcome([], trip_b)
  expect ran.survives() and ran.shed_mw == 3 and ran.disruption == 15
}

test "a collapse ends the run when the stored energy says that it should" {
  // A alone, wide open, is 2 MW short. Slowing to 56 Hz frees 50 * (1 - (56 / 60)^2) MJ.
  ran = outcome([no_shedding, (`{"A": 6, "B": 4}`, `{"A": 10}`)])
  expect ran.failures == [:underfrequency(3225)] and ran.watch.latest.ms == 3225
}

test "a large export overspeeds the generators" {
  ran = outcome([
    (`"A": 6, "B": 4`, `"A": 10, "B": 8`),
    (`"mw": 3`, `"mw": 0`),
    (`"mw": 4`, `"mw": 1`),
  ])
  expect ran.failures is [:overfrequency(_)]
}

test "a generator can trip some time after the grid is lost" {
  ran = outcome([("20000", `20000, "generator_trip_ms": 5000`)], trip_b)
  expect 5000 < ran.watch.slowest.ms < 6000
}

test "lost steam fails a scenario although frequency and pressure both recover" {
  ran = outcome([small_drum, (`"min_bar": 50`, `"min_bar": 59`), ("20000", "200000")])
  expect is_near(ran.watch.latest.hz, 59.7, 0.01) and is_near(ran.watch.latest.bar, 60.0, 0.1)
  expect ran.failures is [:steam_lost(_)] and not ran.survives()
}

test "a frequency that stays outside the settled band fails" {
  expect outcome([(`"settled_min_hz": 58.5`, `"settled_min_hz": 59.8`)]).failures == [:unsettled]
}
