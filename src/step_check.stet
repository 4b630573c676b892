// Refuses a study whose verdicts would be different in steps of 1 ms. A long step makes the relays
// late. The deeper dip can trip the generators, or one more stage that saves them, so no limit on
// the step is safe for every study. These checks try the shortest one instead.
//
// A study whose own step is 1 ms would only repeat its runs, so both checks pass it at once.
import parallel
import ./run
import ./scenario { Scenario }
import ./search { Findings }
import ./shedding { Table }
import ./study { Study }
import ./trial { survives, survives_all }

// Whether the table's verdict owes nothing to the length of the study's step.
pub spec fn has_same_verdict(mill: Study, table: Table) -> Bool {
  survives_all(mill, table) == survives_all(mill.at_finest_step(), table)
}

// `label` names the table in the refusal.
pub fn check_same_verdict(mill: Study, label: Str, table: Table) {
  proved require table.spares(mill.barred)
  claim succeeds == has_same_verdict(mill, table)

  if mill.step_ms == 1 { return }

  scenarios = scenario.required_of(mill.cases)
  is_survivor = survives_each(mill, scenarios, table)
  if is_survivor == survives_each(mill.at_finest_step(), scenarios, table) { return }

  (coarse, fine) = if is_survivor { ("survives", "fails") } else { ("fails", "survives") }
  fail step_too_long("{label} {coarse} at {mill.step_ms} ms, but {fine} at 1 ms")
}

// Saying that no tested table survives gives a verdict on every one of them.
pub fn check_still_no_survivor(mill: Study, findings: Findings) {
  proved require every tested in findings.trials {
    tested.table.spares(mill.barred) and not survives_all(mill, tested.table)
  }

  proved require findings.best < findings.trials.size
  claim fails == any tested in findings.trials { survives_all(mill.at_finest_step(), tested.table) }

  if mill.step_ms == 1 { return }

  fine = mill.at_finest_step()
  scenarios = failures_first(fine, findings.trials[findings.best].table)
  verdicts = parallel.map(findings.trials, tested => survives_each(fine, scenarios, tested.table))
  if verdicts.has(true) {
    fail step_too_long("no tested table survives at {mill.step_ms} ms, but one does at 1 ms")
  }
}

fn step_too_long(reason: Str) -> study.Invalid {
  study.Invalid { message: "step_ms is too long for this study: {reason}" }
}

// Unlike a trial, this stops at the first scenario that the table fails.
fn survives_each(mill: Study, scenarios: [Scenario], table: Table) -> Bool {
  proved require table.spares(mill.barred)
  claim result == every scenario in scenarios { survives(mill, scenario, table) }

  scenarios.all(scenario => run.simulate(mill, scenario, table).survives())
}

// The scenarios that a table has to survive. Those that this one fails come first, since they are
// the likeliest to rule out another.
fn failures_first(mill: Study, table: Table) -> List<Scenario> {
  proved require table.spares(mill.barred)
  claim every each: Scenario { result.has(each) == each.is_required(mill.cases) }

  required = scenario.required_of(mill.cases)
  failed = required.filter(each => not run.simulate(mill, each, table).survives())
  failed + required.filter(each => not failed.has(each))
}
