// Runs one scenario under one shedding table, and judges it.
import ./aftermath { Bounds }
import ./equipment { Thousandths }
import ./failure { Failure }
import ./interlock { stops_with }
import ./plant { Plant }
import ./protection { Protection, Shed, goes_with, may_shed, sheds_when_due }
import ./scenario { Scenario }
import ./shedding { Table }
import ./study { Case, Study }
import ./timing { Schedule }
import ./watch { Reading, Watch }

pub data Outcome {
  watch: Watch,
  protection: Protection,
  failures: List<Failure>,
  shed_mw: Thousandths,
  disruption: Thousandths,

  // How far the frequency was from nominal, on average. It has no part in the verdict, and only
  // tells the search which of two failures came nearer to surviving.
  strain: F64,
}

pub fn Outcome.survives(self) -> Bool { @failures.is_empty() }

// Whether the plant has every load that was running in the case, apart from those that were shed.
spec fn has_unshed_loads(plant: Plant, mill: Study, case: Case, sheds: [Shed]) -> Bool {
  every load in 0..mill.loads.size {
    load < case.load_mw.size
      and plant.has_load(load)
        == (F64(case.load_mw[load]) != 0.0 and every shed in sheds { shed.load != load })
  }
}

// The case's process steam, less the steam of each shed load that was running.
spec fn process_steam_after(case: Case, sheds: [Shed]) -> F64 {
  last = sheds.last() else return case.process_steam_t_per_h
  before = process_steam_after(case, sheds[..sheds.size - 1])
  mw = case.load_mw.get(last.load) else return before
  freed = case.load_steam_t_per_h.get(last.load) else return before
  if F64(mw) == 0.0 { before } else { before - freed }
}

spec fn has_unshed_steam(plant: Plant, case: Case, sheds: [Shed]) -> Bool {
  plant.has_load_steam_of(case)
    and identical(plant.process_t_per_h, process_steam_after(case, sheds))
}

pub fn simulate(mill: Study, scenario: Scenario, table: Table) -> Outcome {
  proved require table.spares(mill.barred)

  // No load that the study marks essential is shed.
  claim every shed in result.protection.breakers.sheds {
    shed.load < mill.loads.size and not mill.loads[shed.load].essential
  }

  // A survivor was watched to the end, and never left the limits of pressure or frequency.
  claim if result.survives() {
    (result.watch.readings.size - 1) * mill.step_ms >= mill.duration_ms
      and every reading in result.watch.readings {
        reading.bar >= mill.limits.min_bar
          and mill.limits.min_hz <= reading.hz <= mill.limits.max_hz
      }
  }

  // A survivor was in the settled band for the last `settled_for_ms`, counting both ends.
  claim if result.survives() {
    every reading in result.watch.readings {
      if reading.ms >= result.watch.latest.ms - mill.limits.settled_for_ms {
        reading.is_in_band(mill.limits)
      }
    }
  }

  // The readings are one step apart.
  claim every step, reading in result.watch.readings { reading.ms == step * mill.step_ms }

  // A load goes only by a stage that lists it in this table, or else after the load that it stops
  // with, and in the same step.
  claim every at, shed in result.protection.breakers.sheds {
    shed.load < table.stages_of.size and match shed.leader {
      none => table.stages_of[shed.load].has(shed.stage)
      some(leader) => stops_with(mill.loads, mill.cases[scenario.case].load_mw, shed.load, leader)
        and goes_with(result.protection.breakers.sheds, at, leader)
    }
  }

  // Once a running load has been shed, no load that stops with it is still running.
  claim every shed in result.protection.breakers.sheds {
    every load in 0..mill.loads.size {
      if stops_with(mill.loads, mill.cases[scenario.case].load_mw, load, shed.load) {
        result.protection.breakers.has_shed(load, shed.step)
      }
    }
  }

  // A load goes only when its stage's quantity has met its setting and delay in this run, and the
  // breaker time has passed.
  claim every shed in result.protection.breakers.sheds {
    shed.is_justified(mill.stages, mill.step_ms, result.watch.readings)
  }

  // Once those have been met, all of the stage's loads do go, unless the run has collapsed by then.
  claim every at, stage in mill.stages {
    every step in 0..result.watch.running_steps() {
      if may_shed(stage, mill.step_ms, result.watch.readings, step) {
        result.protection.breakers.has_opened(at, step)
      }
    }
  }

  // A relay trips only when its own quantity has met its setting and delay in this run.
  claim every event in result.protection.relay_events {
    event.is_justified(mill.stages, mill.step_ms, result.watch.readings)
  }

  // The disruption is what the shed loads were taking in this case, each times its weight.
  claim result.disruption.units == result.protection.breakers.sheds.sum(
    shed => mill.cases[scenario.case].load_mw[shed.load].units * mill.loads[shed.load].weight
  )

  case = mill.cases[scenario.case]
  Schedule { trip_step, last_step, .. } = mill.schedule()
  var plant = Plant(mill, case)
  var protection = Protection(mill.stages, table, case.interlocks, mill.step_ms)
  var watch = Watch(mill.limits, Reading { ms: 0, hz: plant.hz(), bar: plant.bar })
  var error_hz = 0.0
  for step in 0..last_step + 1 {
    invariant watch.readings.size == step and identical(watch.limits, mill.limits)
    invariant if step == 0 { watch.latest.ms == 0 }

    // Each reading is the model's own frequency and pressure at that step.
    invariant identical(watch.latest.hz, plant.hz()) and identical(watch.latest.bar, plant.bar)

    invariant every at, reading in watch.readings { reading.ms == at * mill.step_ms }
    invariant identical(protection.readings, watch.readings)

    // The physics loses a load at the step when its breaker opens, and in no other way.
    invariant has_unshed_loads(plant, mill, case, protection.breakers.sheds)

    // A shed load's steam leaves the process steam at that step too, and only once.
    invariant has_unshed_steam(plant, case, protection.breakers.sheds)

    // It loses the scenario's generator at the trip time, and no other.
    invariant every at in 0..mill.generators.size {
      plant.has_generator(at)
        == (case.generation_mw[at] is not none
          and not (scenario.tripped == at and (step - 1) * mill.step_ms >= mill.generator_trip_ms))
    }

    if step > 0 { plant.step() }
    watch.record(Reading { ms: step * mill.step_ms, hz: plant.hz(), bar: plant.bar })
    error_hz += (plant.hz() - mill.nominal_hz).abs()

    // Lost steam doesn't end the run, so that the report shows what the frequency did after it.
    if watch.collapse is not none { break }
    if step == trip_step and scenario.tripped is some(tripped) { plant.trip_generator(tripped) }

    already_shed = protection.breakers.sheds.size
    protection.read(step, watch.latest)
    for at, shed in protection.breakers.sheds[already_shed..] {
      invariant has_unshed_loads(plant, mill, case, protection.breakers.sheds[..already_shed + at])
      invariant has_unshed_steam(plant, case, protection.breakers.sheds[..already_shed + at])

      plant.shed_load(shed.load)
    }
  }

  prove every at, stage in mill.stages {
    every step in 0..watch.running_steps() {
      if may_shed(stage, mill.step_ms, watch.readings, step) {
        protection.breakers.has_opened(at, step)
      }
    }
  } by {
    sheds_when_due(protection, watch.readings, at, step)
  }

  sheds = protection.breakers.sheds
  shed_mw: Thousandths = sheds.sum(shed => case.load_mw[shed.load])
  disruption: Thousandths =
    sheds.sum(shed => case.load_mw[shed.load] * mill.loads[shed.load].weight)
  failures = judge(watch, plant, protection)

  // For the steps after a collapse, the frequency counts as zero.
  steps_left = last_step - watch.latest.ms / mill.step_ms
  strain = (error_hz + F64(steps_left) * mill.nominal_hz) / F64(last_step + 1)
  Outcome { watch, protection, failures, shed_mw, disruption, strain }
}

fn judge(watch: Watch, plant: Plant, protection: Protection) -> List<Failure> {
  claim if result.is_empty() { watch.steam_lost_ms is none and watch.collapse is none }
  claim if result.is_empty() { watch.has_settled() }

  // Nothing survives without being followed past its end, against its own limits.
  claim if result.is_empty() {
    any aftermath.follow(followed, given) returned after {
      identical(followed, plant) and identical(given.limits, watch.limits) and after.failure is none
    }
  }

  // Nor is there any other way to fail for trouble that is still to come.
  claim every failure in result {
    if failure is :steam_running_out | :drifting | :about_to_shed {
      last aftermath.follow returned after and after.failure == failure
    }
  }

  var failures = List<Failure>()
  if watch.steam_lost_ms is some(ms) { failures.push(:steam_lost(ms)) }
  if watch.collapse is some(reading) {
    is_over = reading.hz > watch.limits.max_hz
    failures.push(if is_over { :overfrequency(reading.ms) } else { :underfrequency(reading.ms) })
    return failures
  }

  if not watch.has_settled() { failures.push(:unsettled) }
  if not failures.is_empty() { return failures }
  if protection.is_busy() { return [:still_shedding] }

  bounds = Bounds {
    limits: watch.limits,
    stage_hz: protection.next_setting(:frequency),
    stage_bar: protection.next_setting(:pressure),
  }

  if aftermath.follow(plant, bounds).failure is some(failure) { [failure] } else { [] }
}
