import ./small_mill { ring, set, varied }

test "a load at 0 MW in a case neither follows nor leads there" {
  expect varied(ring).cases[0].interlocks.leader_of == [none, 2, 3, 1]
  mill = varied(ring + [set("cases.crush.load_mw.shredder", 0)])
  expect mill.cases[0].interlocks.leader_of == [none, none, none, 1]
}

test "a load whose own mw is 0 is interlocked in a case that runs it" {
  mill =
    varied(ring + [set("loads.irrigation.mw", 0), set("cases.crush.load_mw.irrigation", 0.001)])
  expect mill.cases[0].interlocks.leader_of == [none, 2, 3, 1]
}
