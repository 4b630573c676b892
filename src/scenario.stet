// The events that a table has to survive.
import ./study { Case }

// One case loses the grid, and perhaps the generator at position `tripped` as well.
pub data Scenario { case: Size, tripped: Size? }

// Whether its case exists, and the generator that it trips, if any, is running.
pub spec fn Scenario.can_happen(self, cases: [Case]) -> Bool {
  @case < cases.size
    and if @tripped is some(at) {
      at < cases[@case].generation_mw.size and cases[@case].generation_mw[at] is not none
    }
}

// Whether a table has to survive it: it trips nothing, or another generator is left running.
pub spec fn Scenario.is_required(self, cases: [Case]) -> Bool {
  @can_happen(cases)
    and if @tripped is some(at) {
      any other, mw in cases[@case].generation_mw { other != at and mw is not none }
    }
}

spec fn has_no_repeats(scenarios: [Scenario]) -> Bool {
  every later in 0..scenarios.size {
    every earlier in 0..later { scenarios[earlier] != scenarios[later] }
  }
}

// The scenarios that a table is scored on, which are all but the blackouts.
pub fn required_of(cases: [Case]) -> List<Scenario> {
  claim every scenario: Scenario { result.has(scenario) == scenario.is_required(cases) }
  claim has_no_repeats(result)

  all_of(cases).filter(scenario => not scenario.is_blackout(cases))
}

pub fn all_of(cases: [Case]) -> List<Scenario> {
  // Every case is tried alone, and with the trip of each generator that runs in it.
  claim every case in 0..cases.size { result.has(Scenario { case, tripped: none }) }
  claim every case in 0..cases.size {
    every tripped, mw in cases[case].generation_mw {
      if mw is not none { result.has(Scenario { case, tripped }) }
    }
  }

  // Nothing else is tried, and nothing twice.
  claim every scenario in result { scenario.can_happen(cases) }
  claim has_no_repeats(result)

  var scenarios = List<Scenario>()
  for case in 0..cases.size {
    invariant every scenario in scenarios { scenario.case < case }

    scenarios += of_case(case, cases[case].generation_mw)
  }

  scenarios
}

fn of_case(case: Size, generation_mw: [F64?]) -> List<Scenario> {
  claim result.has(Scenario { case, tripped: none })
  claim every tripped, mw in generation_mw {
    if mw is not none { result.has(Scenario { case, tripped }) }
  }

  claim every scenario in result {
    scenario.case == case
      and if scenario.tripped is some(at) {
        at < generation_mw.size and generation_mw[at] is not none
      }
  }

  claim has_no_repeats(result)

  var scenarios: List<Scenario> = [Scenario { case, tripped: none }]
  for tripped, mw in generation_mw {
    if mw is not none { scenarios.push(Scenario { case, tripped }) }
  }

  scenarios
}

// Whether it trips the only generator that is running, which no table can survive.
pub fn Scenario.is_blackout(self, cases: [Case]) -> Bool {
  claim if @can_happen(cases) { result == not @is_required(cases) }

  @tripped is not none and cases[@case].generation_mw.count(mw => mw is not none) == 1
}
