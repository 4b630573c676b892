import ./samples { varied }

test "each running generator trips in turn, and the trip of a lone one is a blackout" {
  idle = `{"name": "idle", "generation_mw": {"B": 0}, "process_steam_t_per_h": 0}`
  mill = varied([(`"cases": [`, `"cases": [` + idle + ",")])
  scenarios = all_of(mill.cases)
  expect scenarios.map(scenario => (scenario.case, scenario.tripped))
    == [(0, none), (0, 1), (1, none), (1, 0), (1, 1)]
  expect scenarios.map(scenario => scenario.is_blackout(mill.cases))
    == [false, true, false, false, false]
}
