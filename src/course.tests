import ./helpers { is_near }
import ./small_mill { Change, at_50_hz, generating, set, varied }

test "a course that starts in mid-swing keeps to the path of a run at 1 ms" {
  // The smallest drum lifts its safety valves.
  frequency: List<Change> = each([], at_50_hz)
  mill = varied(
    frequency + [
      generating("A", each(4, 10)),
      set("boiler.storage_kg_per_bar", each(30, 2)),
      set("loads.mill.inertia_s", 1.5),
      set("loads.mill.speed_exponent", 3),
      set("step_ms", 1),
    ]
  )
  var fine = Plant(mill, mill.cases[0])
  for _ in 0..each(0, 300) { fine.step() }
  var course = Course(fine), left_ms = 100_000
  while left_ms > 0 {
    span = course.advance(left_ms, _ => true)
    left_ms -= span.ms
    for _ in 0..span.ms { fine.step() }
    expect is_near(course.now.state[speed_at] * mill.nominal_hz, fine.hz(), 0.002)
    expect is_near(course.now.state[bar_at], fine.bar, 0.005)
  }
}

test "the spans hold a dip and a peak that fall between their ends" {
  mill = varied([generating("A", each(4, 10)), set("step_ms", 1)])
  var fine = Plant(mill, mill.cases[0])
  var course = Course(fine), widest_hz = 0.0, widest_fine_hz = 0.0
  for _ in 0..100 {
    span = course.advance(1000, _ => true)
    widest_hz = max(widest_hz, max(60.0 - span.lowest_hz, span.highest_hz - 60.0))
    for _ in 0..span.ms {
      fine.step()
      widest_fine_hz = max(widest_fine_hz, (fine.hz() - 60.0).abs())
    }
  }

  expect widest_hz > 0.4 and is_near(widest_hz, widest_fine_hz, 2e-5)
}
