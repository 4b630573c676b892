import ./small_mill { listing, pressure_stage, varied }

fn trial(failed: Size, disruption: Thousandths, strain: F64 = 0.0) -> Trial {
  Trial { table: varied([]).tables[0].table, failed, disruption, strain }
}

test "a trial adds up its scenarios" {
  mill = varied([])
  scenarios = scenario.all_of(mill.cases)
  installed = of_table(mill, scenarios, mill.tables[0].table)
  expect installed.failed == 0 and installed.disruption == 0 + 15 + (15 + 6 + 2)
  nothing = of_table(mill, scenarios, Table.empty(mill.barred))
  expect nothing.failed == 2 and nothing.disruption == 0
}

test "a table that only delays a collapse is still nearer to surviving" {
  mill = varied([listing("first", ["irrigation"]), listing("second", [])])
  trip_of_a = [Scenario { case: 0, tripped: 0 }]
  some_shed = of_table(mill, trip_of_a, mill.tables[0].table)
  expect some_shed.failed == 1
  expect some_shed.is_better_than(of_table(mill, trip_of_a, Table.empty(mill.barred)))
}

test "a survivor beats any table that fails, however little that one sheds" {
  expect best_of([trial(1, 0), trial(0, 90), trial(0, 80), trial(2, 0)]) == 2
  expect best_of([trial(2, 0, 1.0), trial(1, 0, 9.0), trial(1, 50, 8.0)]) == 2
}

test "a tie goes to the table with fewer loads, and then to the earlier" {
  expect best_of([trial(0, 5), trial(0, 5)]) == 0
  expect best_of([trial(0, 5), Trial { ..trial(0, 5), table: Table.empty(varied([]).barred) }]) == 1
}

test "in a tie, a load on two stages counts as two" {
  on_both = varied([pressure_stage, listing("steam", ["mill"])])
  expect best_of([Trial { ..trial(0, 5), table: on_both.tables[0].table }, trial(0, 5)]) == 1
}
