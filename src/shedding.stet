// A shedding table says which relay stages, if any, shed each load. Loads and stages are numbered
// by their positions in the study.
import ./equipment { Load, Quantity }

pub data EssentialLoad {}

// The stages that list one load.
pub data Stages { frequency: Size? = none, pressure: Size? = none }

pub fn Stages.on(self, quantity: Quantity) -> Size? {
  match quantity {
    :frequency => @frequency
    :pressure => @pressure
  }
}

pub spec fn Stages.has(self, stage: Int) -> Bool {
  (@frequency is some(own) and own == stage) or (@pressure is some(own) and own == stage)
}

pub spec fn Stages.is_empty(self) -> Bool { @frequency is none and @pressure is none }

pub type Table { pub readonly is_essential: List<Bool>, pub readonly stages_of: List<Stages> }
  claim @stages_of.size == @is_essential.size

  // No table lists an essential load, on either kind of stage.
  claim every load in 0..@stages_of.size {
    if @is_essential[load] { @stages_of[load].is_empty() }
  }

// Whether its essential marks are those of these loads.
pub spec fn Table.is_for(self, loads: [Load]) -> Bool {
  @is_essential.size == loads.size
    and every at, load in loads { @is_essential[at] == load.essential }
}

// Whether it leaves out each of these loads that is essential, whatever its own marks say.
pub spec fn Table.spares_essentials(self, loads: [Load]) -> Bool {
  @stages_of.size == loads.size and every at, load in loads {
    if load.essential { @stages_of[at].is_empty() }
  }
}

// The table that sheds nothing. Every other table is made from this one.
pub fn Table.empty(loads: [Load]) -> Table {
  claim result.is_essential.size == loads.size
  claim every at, load in loads {
    result.is_essential[at] == load.essential and result.stages_of[at].is_empty()
  }

  Table {
    is_essential: loads.map(load => load.essential),
    stages_of: List.filled(loads.size, Stages {}),
  }
}

// Moves a load to a stage that reads this quantity, or with none takes it off those stages. Its
// stage of the other kind stays.
pub fn Table.assign(edit self, load: Size, quantity: Quantity, stage: Size?) {
  require load < @stages_of.size
  claim @is_essential == old @is_essential
  claim fails == (old @is_essential[load] and stage is not none)
  claim if succeeds { @stages_of[load].on(quantity) == stage }
  claim every other: Quantity {
    if other != quantity {
      @stages_of[load].on(other) == (old @stages_of[load]).on(other)
    }
  }

  claim every other in 0..@stages_of.size {
    if other != load { @stages_of[other] == old @stages_of[other] }
  }

  if @is_essential[load] and stage is not none { fail EssentialLoad {} }
  match quantity {
    :frequency => @stages_of[load].frequency = stage
    :pressure => @stages_of[load].pressure = stage
  }
}

pub fn Table.loads_of(self, stage: Size) -> List<Size> {
  claim every load in result { load < @stages_of.size and @stages_of[load].has(stage) }
  claim every load in result { not @is_essential[load] }
  claim every load, assigned in @stages_of {
    if assigned.has(stage) { result.has(load) }
  }

  var loads = List<Size>()
  for load, assigned in @stages_of {
    if assigned.frequency == stage or assigned.pressure == stage { loads.push(load) }
  }

  loads
}

// A load on two stages counts as two.
pub fn Table.listing_count(self) -> Int {
  @stages_of.count(stages => stages.frequency is not none)
    + @stages_of.count(stages => stages.pressure is not none)
}
