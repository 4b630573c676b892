// A shedding table says which relay stage, if any, sheds each load. Loads and stages are numbered
// by their positions in the study.
import ./equipment { Load }

pub data EssentialLoad {}

pub type Table { pub readonly is_essential: List<Bool>, pub readonly stage_of: List<Size?> }
  claim @stage_of.size == @is_essential.size

  // No table lists an essential load.
  claim every load in 0..@stage_of.size {
    if @is_essential[load] { @stage_of[load] is none }
  }

// Whether its essential marks are those of these loads.
pub spec fn Table.is_for(self, loads: [Load]) -> Bool {
  @is_essential.size == loads.size
    and every at, load in loads { @is_essential[at] == load.essential }
}

// Whether it leaves out each of these loads that is essential, whatever its own marks say.
pub spec fn Table.spares_essentials(self, loads: [Load]) -> Bool {
  @stage_of.size == loads.size and every at, load in loads {
    if load.essential { @stage_of[at] is none }
  }
}

// The table that sheds nothing. Every other table is made from this one.
pub fn Table.empty(loads: [Load]) -> Table {
  claim result.is_essential.size == loads.size
  claim every at, load in loads {
    result.is_essential[at] == load.essential and result.stage_of[at] is none
  }

  Table { is_essential: loads.map(load => load.essential), stage_of: List.filled(loads.size, none) }
}

// Moves a load to a stage, or with none takes it out of the table.
pub fn Table.assign(edit self, load: Size, stage: Size?) {
  require load < @stage_of.size
  claim @is_essential == old @is_essential
  claim fails == (old @is_essential[load] and stage is not none)
  claim if succeeds { @stage_of[load] == stage }
  claim every other in 0..@stage_of.size {
    if other != load { @stage_of[other] == old @stage_of[other] }
  }

  if @is_essential[load] and stage is not none { fail EssentialLoad {} }
  @stage_of[load] = stage
}

pub fn Table.loads_of(self, stage: Size) -> List<Size> {
  claim every load in result { load < @stage_of.size and @stage_of[load] == stage }
  claim every load in result { not @is_essential[load] }
  claim every load, assigned in @stage_of {
    if assigned == stage { result.has(load) }
  }

  var loads = List<Size>()
  for load, assigned in @stage_of {
    if assigned == stage { loads.push(load) }
  }

  loads
}

pub fn Table.load_count(self) -> Int { @stage_of.count(stage => stage is not none) }
