// Tests a table against every scenario, and chooses among the tables that were tested.
import ./equipment { Thousandths }
import ./run
import ./scenario { Scenario }
import ./shedding { Table }
import ./study { Study }

pub data Trial {
  table: Table,
  failed: Size,  // How many scenarios it fails.
  disruption: Thousandths,
  strain: F64,  // Over the scenarios that it fails.
}

// For the claims about many runs. To a proof, this is none only if the run panics.
fn known_outcome(mill: Study, scenario: Scenario, table: Table) -> run.Outcome? {
  proved require table.spares(mill.barred)

  run.simulate(mill, scenario, table)
}

pub spec fn survives(mill: Study, scenario: Scenario, table: Table) -> Bool {
  table.spares(mill.barred) and known_outcome(mill, scenario, table) is some(ran) and ran.survives()
}

// Whether the table survives every case alone, and with each trip that leaves a generator running.
pub spec fn survives_all(mill: Study, table: Table) -> Bool {
  every scenario: Scenario {
    if scenario.is_required(mill.cases) { survives(mill, scenario, table) }
  }
}

pub spec fn failure_count(mill: Study, scenarios: [Scenario], table: Table) -> Int {
  require table.spares(mill.barred)

  scenarios.count(
    scenario => known_outcome(mill, scenario, table) is some(ran) and not ran.survives()
  )
}

// In thousandths.
pub spec fn total_disruption(mill: Study, scenarios: [Scenario], table: Table) -> Int {
  require table.spares(mill.barred)

  scenarios.sum(scenario => known_outcome(mill, scenario, table)?.disruption.units else 0)
}

pub fn of_table(mill: Study, scenarios: [Scenario], table: Table) -> Trial {
  proved require table.spares(mill.barred)
  claim identical(result.table, table)
  claim (result.failed == 0) == every scenario in scenarios { survives(mill, scenario, table) }
  claim result.failed == failure_count(mill, scenarios, table)
  claim result.disruption.units == total_disruption(mill, scenarios, table)

  var failed: Size = 0, disruption: Thousandths = 0, strain = 0.0
  for scenario in scenarios {
    outcome = run.simulate(mill, scenario, table)
    disruption += outcome.disruption
    if not outcome.survives() {
      failed += 1
      strain += outcome.strain
    }
  }

  Trial { table, failed, disruption, strain }
}

// Survivors come first, by disruption and then by the fewest listings. Among tables that fail, the
// disruption says nothing about which is nearer to surviving, so they go by strain.
pub fn Trial.is_better_than(self, other: Trial) -> Bool {
  if @failed != other.failed { return @failed < other.failed }
  if @failed > 0 and @strain != other.strain { return @strain < other.strain }
  if @disruption != other.disruption { return @disruption < other.disruption }
  @table.listing_count() < other.table.listing_count()
}

// The position of the best trial. A tie goes to the earliest.
pub fn best_of(trials: [Trial]) -> Size {
  require not trials.is_empty()
  claim result < trials.size

  // If any table survives then this one does, and no survivor is less disruptive.
  claim every trial in trials {
    if trial.failed == 0 {
      trials[result].failed == 0 and trials[result].disruption <= trial.disruption
    }
  }

  // No survivor that ties with it has fewer listings.
  claim every trial in trials {
    if trial.failed == 0 and trial.disruption == trials[result].disruption {
      trials[result].table.listing_count() <= trial.table.listing_count()
    }
  }

  // No table fails fewer scenarios.
  claim every trial in trials { trials[result].failed <= trial.failed }

  var best: Size = 0
  for at, trial in trials {
    if trial.is_better_than(trials[best]) { best = at }
  }

  best
}
