import ./samples { interlocked, ring }

test "a load at 0 MW in a case neither follows nor leads there" {
  expect interlocked(ring).cases[0].interlocks.leader_of == [none, 2, 3, 1]
  mill = interlocked(ring, [("36}", `36, "load_mw": {"shredder": 0}}`)])
  expect mill.cases[0].interlocks.leader_of == [none, none, none, 1]
}

test "a load whose own mw is 0 is interlocked in a case that runs it" {
  mill =
    interlocked(ring, [(`"mw": 2`, `"mw": 0`), ("36}", `36, "load_mw": {"irrigation": 0.001}}`)])
  expect mill.cases[0].interlocks.leader_of == [none, 2, 3, 1]
}
