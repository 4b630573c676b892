// A shedding table says which relay stages, if any, shed each load. Loads and stages are numbered
// by their positions in the study.
import ./barred { BarredLoads }
import ./equipment { Quantity }

// A load can't be listed, because shedding it would stop this essential one.
pub data Barred { essential: Size }

// The stages that list one load.
pub data Stages { frequency: Size? = none, pressure: Size? = none }

pub fn Stages.on(self, quantity: Quantity) -> Size? {
  match quantity {
    :frequency => @frequency
    :pressure => @pressure
  }
}

pub spec fn Stages.has(self, stage: Int) -> Bool {
  (@frequency is some(own) and own == stage) or (@pressure is some(own) and own == stage)
}

pub spec fn Stages.is_empty(self) -> Bool { @frequency is none and @pressure is none }

pub type Table { pub readonly barred: BarredLoads, pub readonly stages_of: List<Stages> }
  claim @stages_of.size == @barred.load_count()

  // No table lists a barred load, on either kind of stage.
  claim every load in 0..@stages_of.size {
    if @barred.has(load) { @stages_of[load].is_empty() }
  }

// Whether it lists none of these loads. Every table spares its own `barred`, but those might be
// another study's, so code that runs a table asks this about the study or the case in hand.
pub spec fn Table.spares(self, barred: BarredLoads) -> Bool {
  @stages_of.size == barred.load_count() and every load in 0..barred.load_count() {
    if barred.has(load) { @stages_of[load].is_empty() }
  }
}

// The table that sheds nothing. Every other table is made from this one.
pub fn Table.empty(barred: BarredLoads) -> Table {
  claim result.barred == barred
  claim every stages in result.stages_of { stages.is_empty() }

  Table { barred, stages_of: List.filled(barred.load_count(), Stages {}) }
}

// Moves a load to a stage that reads this quantity, or with none takes it off those stages. Its
// stage of the other kind stays.
pub fn Table.assign(edit self, load: Size, quantity: Quantity, stage: Size?) {
  require load < @stages_of.size
  claim @barred == old @barred
  claim fails == ((old @barred).has(load) and stage is not none)
  claim if succeeds { @stages_of[load].on(quantity) == stage }
  claim every other: Quantity {
    if other != quantity {
      @stages_of[load].on(other) == (old @stages_of[load]).on(other)
    }
  }

  claim every other in 0..@stages_of.size {
    if other != load { @stages_of[other] == old @stages_of[other] }
  }

  if stage is not none and @barred.essential_behind[load] is some(essential) {
    fail Barred { essential }
  }

  match quantity {
    :frequency => @stages_of[load].frequency = stage
    :pressure => @stages_of[load].pressure = stage
  }
}

pub fn Table.loads_of(self, stage: Size) -> List<Size> {
  claim every load in result { load < @stages_of.size and @stages_of[load].has(stage) }
  claim every load in result { not @barred.has(load) }
  claim every load, assigned in @stages_of {
    if assigned.has(stage) { result.has(load) }
  }

  var loads = List<Size>()
  for load, assigned in @stages_of {
    if assigned.frequency == stage or assigned.pressure == stage { loads.push(load) }
  }

  loads
}

// A load on two stages counts as two.
pub fn Table.listing_count(self) -> Int {
  @stages_of.count(stages => stages.frequency is not none)
    + @stages_of.count(stages => stages.pressure is not none)
}
