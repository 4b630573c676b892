// The loads that no table may list. A load is *barred* if shedding it would stop an essential load:
// itself, or one that goes with it through interlocks. Each case bars some loads, and a study bars
// those that any of its cases does. Loads are numbered by their positions in the study.

// For each load, an essential one that shedding it would stop, or none if it isn't barred. A search
// makes thousands of tables, which all share the one list.
pub data BarredLoads { essential_behind: Frozen<List<Size?>> }

// How many loads there are, barred or not.
pub fn BarredLoads.load_count(self) -> Size { @essential_behind.size }

pub fn BarredLoads.has(self, load: Size) -> Bool { @essential_behind[load] is not none }

pub spec fn BarredLoads.includes(self, other: BarredLoads) -> Bool {
  @load_count() == other.load_count() and every load in 0..@load_count() {
    if other.has(load) { @has(load) }
  }
}

// The loads that any of these bars. The first that bars a load names its essential one.
pub fn BarredLoads.union(load_count: Size, parts: [BarredLoads]) -> BarredLoads {
  proved require every each in parts { each.load_count() == load_count }
  claim result.load_count() == load_count and every each in parts { result.includes(each) }

  essential_behind = List.filled_by(load_count, load => first_essential_behind(parts, load))
  BarredLoads { essential_behind: Frozen.of(essential_behind) }
}

fn first_essential_behind(parts: [BarredLoads], load: Size) -> Size? {
  for each in parts {
    if each.essential_behind[load] is some(essential) { return essential }
  }

  none
}
