import ./run
import ./scenario { Scenario }
import ./small_mill { Change, below_bar, below_hz, generating, listing, no_shedding }
import ./small_mill { pressure_stage, set, set_json, varied }

// The least disruption of any survivor, found by plain loops over the small mill's 27 tables.
fn least_disruption(mill: Study) -> Int? {
  var least: Int? = none
  choices: List<Size?> = [none, 0, 1]
  for code in 0..27 {
    var table = Table.empty(mill.barred), total = 0, survives = true
    table.assign(1, :frequency, choices[code % 3])
    table.assign(2, :frequency, choices[code / 3 % 3])
    table.assign(3, :frequency, choices[code / 9])
    for tripped in choices {
      outcome = run.simulate(mill, Scenario { case: 0, tripped }, table)
      survives = survives and outcome.survives()
      for shed in outcome.protection.breakers.sheds {
        total += mill.loads[shed.load].mw.units * mill.loads[shed.load].weight
      }
    }

    if survives { least = min(least else total, total) }
  }

  least
}

type Dispatch = Int where 0 <= it <= 8
type SmallLoad = Int where 0 <= it <= 5
type SmallWeight = Int where 1 <= it <= 9

test "with budget enough, it finds what trying every table finds" (
  a: Dispatch,
  b: Dispatch,
  irrigation_mw: SmallLoad,
  mill_weight: SmallWeight,
) {
  set_time_limit(120s)
  mill = varied([
    generating("A", a),
    generating("B", b),
    set("loads.irrigation.mw", irrigation_mw),
    set("loads.mill.weight", mill_weight),
    set("duration_ms", 8000),
    set("step_ms", 20),
  ])
  findings = explore(mill, 27)
  best = findings.trials[findings.best]
  expect findings.is_exhaustive and findings.tested == 27 and findings.trials.size == 27
  expect findings.trials.all(tested => tested.table.stages_of[0] == Stages {})
  expect least_disruption(mill) == if best.failed == 0 { best.disruption.units } else { none }
}

test "the budget is kept, and the engineer's table is tested first" {
  mill = varied([])
  budget: Budget = each(1, 2, 10, 26)
  findings = explore(mill, budget)
  expect findings.trials.size == budget and not findings.is_exhaustive
  expect findings.trials[0].table.stages_of == mill.tables[0].table.stages_of
}

test "if every load is essential, the only table is the empty one" {
  findings = explore(varied([no_shedding, set("loads.*.essential", true)]), 100)
  expect findings.is_exhaustive and findings.tested == 1 and findings.trials[0].failed == 2
}

test "with no stages, the only table is the empty one" {
  mill = varied([no_shedding, set_json("stages", "[]")])
  findings = explore(mill, 100)
  expect findings.is_exhaustive and findings.tested == 1 and findings.trials[0].failed == 2
}

test "with budget enough, it tests each choice of a frequency and a pressure stage once" {
  // Each of the three stages is of either kind, and two loads can be shed.
  var changes: List<Change> = [
    pressure_stage,
    set("loads.mill.essential", true),
    listing("first", []),
    set("duration_ms", 8000),
    set("step_ms", 20),
  ]
  for (stage, below) in [("first", 59), ("second", 58), ("steam", 57)] {
    changes += each(below_bar(stage, below), below_hz(stage, below))
  }

  mill = varied(changes)

  // Any three sets of the two loads make a table, unless two of one kind share a load.
  sets: List<List<Size>> = [[], [2], [3], [2, 3]]
  var expected = List<List<List<Size>>>()
  for code in 0..64 {
    rows: List<List<Size>> = [sets[code % 4], sets[code / 4 % 4], sets[code / 16]]
    is_listed_twice = [(0, 1), (0, 2), (1, 2)].any(((a, b)) => {
      mill.stages[a].quantity == mill.stages[b].quantity and rows[a].any(load => rows[b].has(load))
    })

    if not is_listed_twice { expected.push(rows) }
  }

  findings = explore(mill, 64)
  tested = findings.trials.map(each => List.filled_by(3, stage => each.table.loads_of(stage)))
  expect findings.is_exhaustive and findings.tested == expected.size
  expect tested.sorted() == expected.sorted()
}

test "the search leaves out a load that an essential one stops with" {
  findings = explore(varied([set("loads.pumps.stops_with", "mill"), listing("first", [])]), 100)
  expect findings.is_exhaustive and findings.tested == 9
  expect findings.trials.all(tested => tested.table.stages_of[1] == Stages {})
}
