// Each expected number here is worked out by hand. The small mill stores 80 MJ, makes 10 MW with
// 90 t/h of steam, and has 12 MW of load. Its governors' gains are 250 and 160 MW.
import ./helpers { is_near }
import ./small_mill { Change, at_50_hz, generating, set, stopped, varied }

fn start(changes: [Change]) -> Plant {
  mill = varied(changes)
  Plant(mill, mill.cases[0])
}

fn Plant.wait(edit self, ms: Int) {
  for _ in 0..ms / 5 { @step() }
}

fn Plant.first_hz_per_s(take self) -> F64 {
  start_hz = @hz()
  var plant = self
  plant.wait(5)
  (plant.hz() - start_hz) / 0.005
}

test "a mill that was neither importing nor exporting stays as it was" {
  var plant = start([generating("A", 8)])
  plant.wait(60_000)
  expect plant.hz() == 60.0 and plant.bar == 60.0
}

test "the frequency first falls by the deficit over twice the stored energy" {
  expect is_near(start([]).first_hz_per_s(), -60.0 * 2.0 / 160.0, 0.001)

  var tripped = start([])
  tripped.trip_generator(1)
  expect is_near(tripped.first_hz_per_s(), -60.0 * 6.0 / 100.0, 0.001)
}

test "motors add inertia until they are shed" {
  var plant = start([set("loads.mill.inertia_s", 10)])
  expect is_near(plant.first_hz_per_s(), -60.0 * 2.0 / 220.0, 0.001)
  plant.shed_load(1)
  expect is_near(plant.first_hz_per_s(), 60.0 * 1.0 / 160.0, 0.001)
}

test "the governors settle on their droop lines, and the boiler at its setpoint" {
  var plant = start([])
  plant.wait(600_000)
  expect is_near(plant.hz(), 60.0 * (1.0 - 2.0 / 410.0), 1e-5)
  expect is_near(plant.bar, 60.0, 1e-4)
}

test "at 50 Hz, the first fall and the droop are shares of 50" {
  var plant = start(at_50_hz)
  expect plant.hz() == 50.0 and is_near(plant.first_hz_per_s(), -50.0 * 2.0 / 160.0, 0.001)
  plant.wait(600_000)
  expect is_near(plant.hz(), 50.0 * (1.0 - 2.0 / 410.0), 1e-5)
}

test "a case's load_mw sets a load's power, and its inertia stays unless it is stopped" {
  // The mill's motors store 30 MJ, and the other loads leave 1 MW to spare.
  (mw, stored_mj) = each((0.0, 80.0), (0.001, 110.0), (1.5, 110.0), (6.0, 110.0))
  var plant = start([set("loads.mill.inertia_s", 10), set("cases.crush.load_mw.mill", mw)])
  expect is_near(plant.first_hz_per_s(), 60.0 * (1.0 - mw) / (2.0 * stored_mj), 0.001)
  plant.shed_load(1)
  expect is_near(plant.first_hz_per_s(), 60.0 * 1.0 / 160.0, 0.001)
}

test "with the valve wide open, fans slow until they take what there is" {
  var plant = start([generating("A", 10), stopped("B"), set("loads.*.speed_exponent", 3)])
  plant.wait(120_000)
  expect is_near(plant.hz(), 60.0 * (10.0 / 12.0).pow(1.0 / 3.0), 1e-4)
}

test "a boiler at its limit loses the shortfall from its storage" {
  var plant = start([set("boiler.max_t_per_h", 90), set("boiler.storage_kg_per_bar", 100_000)])
  plant.wait(60_000)
  before = plant.bar
  plant.wait(36_000)

  // The 2 MW are shared as the gains are, at 5 and 6 t/MWh. 36 s is a hundredth of an hour.
  short_t_per_h = 2.0 * (250.0 * 5.0 + 160.0 * 6.0) / 410.0
  expect is_near(before - plant.bar, short_t_per_h * 10.0 / 100_000.0, 2e-6)
}

test "the safety valves hold the pressure after a large load is lost" {
  var plant = start([generating("A", 10), generating("B", 8), set("boiler.storage_kg_per_bar", 5)])
  var highest_bar = plant.bar
  for _ in 0..4000 {
    plant.step()
    highest_bar = max(highest_bar, plant.bar)
  }

  expect highest_bar == 66.0
}

test "a load's steam is part of the process steam, and goes once if the load was running" {
  (case, freed): (List<Change>, F64) = each(
    ([], 10.0),
    ([set("cases.crush.load_mw.mill", 0.5)], 10.0),
    ([set("cases.crush.load_steam_t_per_h.mill", 36)], 36.0),
    ([set("cases.crush.load_steam_t_per_h.mill", 50), set("cases.crush.load_mw.mill", 0)], 0.0),
  )
  var plant = start(case + [set("loads.mill.steam_t_per_h", 10)])
  expect plant.drawn_t_per_h() == 90.0
  for _ in 0..2 {
    plant.shed_load(1)
    expect plant.drawn_t_per_h() == 90.0 - freed
  }
}
