import ./small_mill { add_first, generating, varied }

test "each running generator trips in turn, and the trip of a lone one is a blackout" {
  idle = `{"name": "idle", "generation_mw": {"B": 0}, "process_steam_t_per_h": 0}`
  mill = varied([add_first("cases", idle)])
  scenarios = all_of(mill.cases)
  expect scenarios.map(scenario => (scenario.case, scenario.tripped))
    == [(0, none), (0, 1), (1, none), (1, 0), (1, 1)]
  expect scenarios.map(scenario => scenario.is_blackout(mill.cases))
    == [false, true, false, false, false]
}

test "a generator that runs at 0 MW keeps the other's trip from being a blackout" {
  mill = varied([generating("B", 0)])
  expect required_of(mill.cases).map(scenario => scenario.tripped) == [none, 0, 1]
}
