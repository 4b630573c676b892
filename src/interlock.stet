// Which loads stop with which, in one operating case. Loads are numbered by their positions in the
// study.
import ./equipment { Load, Megawatts }

pub type Interlocks {
  pub readonly leader_of: List<Size?>,  // The load that each one stops with.

  // For each load, an essential one that shedding it would stop, which may be itself.
  pub readonly essential_behind: List<Size?>,
}

pub fn Interlocks.new(loads: [Load], load_mw: [Megawatts]) -> Interlocks {
  leader_of = List.filled_by(loads.size, at => running_leader(loads, load_mw, at))
  var essential_behind: List<Size?> = List.filled(loads.size, none)
  for position, load in loads {
    if not load.essential { continue }

    // Go up its chain, until that ends or meets a load that is already marked, as a ring does.
    var next: Size? = position
    while next is some(at) and essential_behind[at] is none {
      essential_behind[at] = position
      next = leader_of[at]
    }
  }

  Interlocks { leader_of, essential_behind }
}

// A load at 0 MW has no leader, and is nobody's.
fn running_leader(loads: [Load], load_mw: [Megawatts], follower: Size) -> Size? {
  name = try loads[follower].stops_with
  leader = loads.find_where(load => load.name == name)
    else panic("a study with an unknown stops_with is refused")
  if load_mw[follower] == 0 or load_mw[leader] == 0 { none } else { leader }
}
