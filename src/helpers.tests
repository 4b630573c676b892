// What the tests of several modules share.
import ./run { Outcome }
import ./scenario { Scenario }
import ./small_mill { Change, varied }

// The small mill's generators, by their positions.
pub type GeneratorPosition = Int where 0 <= it <= 1
pub const trip_a: Size? = 0
pub const trip_b: Size? = 1

// Runs a case of the varied small mill under its installed table.
pub fn outcome(changes: [Change], tripped: Size? = none, case: Size = 0) -> Outcome {
  mill = varied(changes)
  run.simulate(mill, Scenario { case, tripped }, mill.tables[0].table)
}

pub fn is_near(actual: F64, expected: F64, tolerance: F64) -> Bool {
  (actual - expected).abs() <= tolerance
}
