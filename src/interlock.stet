// Which loads stop with which, in one operating case. Loads are numbered by their positions in the
// study.
import ./barred { BarredLoads }
import ./equipment { Load, Megawatts }

// Whether shedding `leader` takes `follower` too, when the loads are taking `load_mw`.
pub spec fn stops_with(loads: [Load], load_mw: [Megawatts], follower: Int, leader: Int) -> Bool {
  load_mw.size == loads.size
    and 0 <= follower < loads.size
    and 0 <= leader < loads.size
    and loads[follower].stops_with == loads[leader].name
    and load_mw[follower] != 0
    and load_mw[leader] != 0
}

pub spec fn has_unique_names(loads: [Load]) -> Bool {
  every later in 0..loads.size {
    every earlier in 0..later { loads[earlier].name != loads[later].name }
  }
}

pub type Interlocks {
  pub readonly leader_of: List<Size?>,  // The load that each one stops with.
  pub readonly barred: BarredLoads,     // By this case alone.
}
  claim @barred.load_count() == @leader_of.size

  // A barred load bars its leader, and so all the way up its chain.
  claim every follower in 0..@leader_of.size {
    if @leader_of[follower] is some(leader) {
      leader < @leader_of.size and (not @barred.has(follower) or @barred.has(leader))
    }
  }

// Whether it has just the links between running loads, and bars every essential load.
pub spec fn Interlocks.is_for(self, loads: [Load], load_mw: [Megawatts]) -> Bool {
  @leader_of.size == loads.size
    and (every at, load in loads {
      if load.essential { @barred.has(at) }
    })
    and every follower in 0..loads.size {
      every leader in 0..loads.size {
        (@leader_of[follower] == leader) == stops_with(loads, load_mw, follower, leader)
      }
    }
}

pub fn Interlocks.new(loads: [Load], load_mw: [Megawatts]) -> Interlocks {
  proved require has_unique_names(loads) and load_mw.size == loads.size
  claim result.is_for(loads, load_mw)

  leader_of = List.filled_by(loads.size, at => running_leader(loads, load_mw, at))
  var essential_behind: List<Size?> = List.filled(loads.size, none)
  for position, load in loads {
    if not load.essential { continue }

    // Go up its chain, until that ends or meets a load that is already barred, as a ring does.
    var next: Size? = position
    while next is some(at) and essential_behind[at] is none {
      invariant every follower in 0..loads.size {
        if leader_of[follower] is some(leader) and essential_behind[follower] is not none {
          essential_behind[leader] is not none or next == leader
        }
      }

      invariant next == position or essential_behind[position] is not none

      essential_behind[at] = position
      next = leader_of[at]
    }
  }

  Interlocks { leader_of, barred: BarredLoads { essential_behind: Frozen.of(essential_behind) } }
}

// A load at 0 MW has no leader, and is nobody's.
fn running_leader(loads: [Load], load_mw: [Megawatts], follower: Size) -> Size? {
  proved require has_unique_names(loads) and load_mw.size == loads.size
  claim if result is some(leader) { leader < loads.size }
  claim every leader in 0..loads.size {
    (result == leader) == stops_with(loads, load_mw, follower, leader)
  }

  name = try loads[follower].stops_with
  leader = loads.find_where(load => load.name == name)
    else panic("a study with an unknown stops_with is refused")
  if load_mw[follower] == 0 or load_mw[leader] == 0 { none } else { leader }
}
