// Hauls a boat, and everything that has to go with it. This stops before loose rollers roll away.
import ./beach { Beach, Boat, Roller, Side, colliding_boat, rows }
import ./convoy { Convoy, convoy_of, hull_travel, roller_travel }
import ./laws {
  is_lawful_haul, is_true_reason, loaded_logs_go_half_as_far, logs_go_only_where_pushed,
  moved_between, moving_boats_stay_balanced,
}

// Why a haul can't be made. The numbers are positions in the beach's lists.
pub type Snag =
  | tips(boat: Int, bare: Side)
  | boat_at_wall(boat: Int)
  | boat_meets_boat(boat: Int)
  | roller_at_wall(roller: Int)
  | roller_meets_post(roller: Int)
  | roller_meets_stern(roller: Int, boat: Int)

pub fn haul(beach: Beach, leader: Int) -> Beach fails Snag {
  proved require 0 <= leader < beach.boats.size
  claim if succeeds { is_lawful_haul(beach, result, leader) }
  claim if fails snag {
    is_true_reason(snag, beach, convoy_of(beach, leader).group())
  }

  // Whatever the laws allow is what happens, so no fair haul is refused.
  claim every other: Beach {
    if is_lawful_haul(beach, other, leader) { succeeds and result == other }
  }

  convoy = convoy_of(beach, leader)
  prove every other: Beach {
    if is_lawful_haul(beach, other, leader) {
      has_moved_boats(beach, convoy, other.boats)
        and has_moved_rollers(beach, convoy, other.rollers)
    }
  } by {
    only_the_convoy_can_move(beach, other, leader, convoy)
  }

  boats = moved_boats(beach, convoy)
  rollers = moved_rollers(beach, convoy)
  for b, boat in boats {
    if convoy.boats[b] {
      if beach.boats[b].bare_side(beach.rollers) is some(side) { fail Snag.tips(b, side) }
      if boat.bare_side(rollers) is some(side) { fail Snag.tips(b, side) }
    } else {
      for r, roller in rollers {
        if convoy.rollers[r] and boat.rests_on(roller) { fail Snag.roller_meets_stern(r, b) }
      }
    }
  }

  // Two rollers can't meet, since the lower one would have shoved the other.
  prove every i, a in rollers {
    every j, b in rollers { i == j or not a.overlaps(b) }
  }

  hauled = Beach(beach.lanes, beach.posts, boats, rollers)
  prove loaded_logs_go_half_as_far(beach, hauled)
  prove logs_go_only_where_pushed(beach, hauled)
  prove moving_boats_stay_balanced(beach, hauled)
  hauled
}

proof fn only_the_convoy_can_move(before: Beach, after: Beach, leader: Int, convoy: Convoy) {
  require is_lawful_haul(before, after, leader)
  require convoy.group().could_go_alone(before, leader) and convoy.is_least(before, leader)
  claim has_moved_boats(before, convoy, after.boats)
  claim has_moved_rollers(before, convoy, after.rollers)

  // What a lawful haul moved is a group that could go alone, as the convoy is.
  moved = moved_between(before, after)
  prove moved.could_go_alone(before, leader)

  // Each is the least group that could go alone, so each includes the other.
  prove moved.includes(convoy.group()) and convoy.group().includes(moved)
}

spec fn has_moved_boats(beach: Beach, convoy: Convoy, boats: [Boat]) -> Bool {
  convoy.fits(beach) and boats.size == beach.boats.size and every b, boat in beach.boats {
    boats[b].lane == boat.lane
      and boats[b].length == boat.length
      and boats[b].bow() <= rows
      and boats[b].stern == boat.stern + if convoy.boats[b] { 2 } else { 0 }
  }
}

spec fn has_moved_rollers(beach: Beach, convoy: Convoy, rollers: [Roller]) -> Bool {
  convoy.fits(beach) and rollers.size == beach.rollers.size and every r, roller in beach.rollers {
    rollers[r].lane == roller.lane
      and rollers[r].span == roller.span
      and not rollers[r].hits_any(beach.posts)
      and rollers[r].row == roller.row + if convoy.rollers[r] { 1 } else { 0 }
  }
}

fn moved_boats(beach: Beach, convoy: Convoy) -> List<Boat> fails Snag {
  proved require convoy.fits(beach)
  claim if succeeds {
    has_moved_boats(beach, convoy, result) and colliding_boat(result) is none
  }

  claim if fails snag { is_true_reason(snag, beach, convoy.group()) }
  claim every other: Beach {
    if has_moved_boats(beach, convoy, other.boats) { succeeds and result == other.boats }
  }

  var boats = List<Boat>()
  for b, boat in beach.boats {
    travel = if convoy.boats[b] { hull_travel } else { 0 }
    if boat.bow() + travel > rows { fail Snag.boat_at_wall(b) }
    boats.push(Boat { ..boat, stern: boat.stern + travel })
  }

  for b, boat in boats {
    invariant every earlier in 0..b {
      every a, ahead in boats {
        if convoy.boats[earlier] and not convoy.boats[a] { not boats[earlier].overlaps(ahead) }
      }
    }

    for a, ahead in boats {
      if convoy.boats[b] and not convoy.boats[a] and boat.overlaps(ahead) {
        fail Snag.boat_meets_boat(b)
      }
    }
  }

  // Boats that move together keep their distance, and so do those that stand still.
  prove every i, a in boats {
    every j, b in boats {
      if i != j and convoy.boats[i] == convoy.boats[j] { not a.overlaps(b) }
    }
  }

  boats
}

fn moved_rollers(beach: Beach, convoy: Convoy) -> List<Roller> fails Snag {
  proved require convoy.fits(beach)
  claim if succeeds { has_moved_rollers(beach, convoy, result) }
  claim if fails snag { is_true_reason(snag, beach, convoy.group()) }
  claim every other: Beach {
    if has_moved_rollers(beach, convoy, other.rollers) { succeeds and result == other.rollers }
  }

  var rollers = List<Roller>()
  for r, roller in beach.rollers {
    row = roller.row + if convoy.rollers[r] { roller_travel } else { 0 }
    if row >= rows { fail Snag.roller_at_wall(r) }
    if roller.at(row).hits_any(beach.posts) { fail Snag.roller_meets_post(r) }
    rollers.push(roller.at(row))
  }

  rollers
}
