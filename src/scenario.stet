// The events that a table has to survive.
import ./study { Case }

// One case loses the grid, and perhaps the generator at position `tripped` as well.
pub data Scenario { case: Size, tripped: Size? }

pub fn all_of(cases: [Case]) -> List<Scenario> {
  // Every case is tried alone, and with the trip of each generator that runs in it.
  claim every case in 0..cases.size { result.has(Scenario { case, tripped: none }) }
  claim every case in 0..cases.size {
    every tripped, mw in cases[case].generation_mw {
      if mw is not none { result.has(Scenario { case, tripped }) }
    }
  }

  var scenarios = List<Scenario>()
  for case in 0..cases.size { scenarios += of_case(case, cases[case].generation_mw) }
  scenarios
}

fn of_case(case: Size, generation_mw: [F64?]) -> List<Scenario> {
  claim result.has(Scenario { case, tripped: none })
  claim every tripped, mw in generation_mw {
    if mw is not none { result.has(Scenario { case, tripped }) }
  }

  var scenarios: List<Scenario> = [Scenario { case, tripped: none }]
  for tripped, mw in generation_mw {
    if mw is not none { scenarios.push(Scenario { case, tripped }) }
  }

  scenarios
}

// Whether it trips the only generator that is running, which no table can survive.
pub fn Scenario.is_blackout(self, cases: [Case]) -> Bool {
  @tripped is not none and cases[@case].generation_mw.count(mw => mw is not none) == 1
}
