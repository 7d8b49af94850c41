// Hauls a boat, and everything that has to go with it. This stops before loose rollers roll away.
import ./beach { Beach, Boat, Roller, Side, colliding_boat, rows }
import ./convoy { Convoy, convoy_of, hull_travel, roller_travel }
import ./laws { is_lawful_haul }

// Why a haul can't be made. The numbers are positions in the beach's lists.
pub type Snag =
  | tips(boat: Int, bare: Side)
  | boat_at_wall(boat: Int)
  | boat_meets_boat(boat: Int)
  | roller_at_wall(roller: Int)
  | roller_meets_post(roller: Int)
  | roller_meets_stern(roller: Int, boat: Int)

pub fn haul(beach: Beach, leader: Int) -> Beach fails Snag {
  proved require 0 <= leader < beach.boats.size
  claim if succeeds { is_lawful_haul(beach, result, leader) }

  convoy = convoy_of(beach, leader)
  boats = moved_boats(beach, convoy)
  rollers = moved_rollers(beach, convoy)
  for b, boat in boats {
    if convoy.boats[b] {
      if beach.boats[b].bare_side(beach.rollers) is some(side) { fail Snag.tips(b, side) }
      if boat.bare_side(rollers) is some(side) { fail Snag.tips(b, side) }
    } else {
      for r, roller in rollers {
        if convoy.rollers[r] and boat.rests_on(roller) { fail Snag.roller_meets_stern(r, b) }
      }
    }
  }

  // Two rollers can't meet, since the lower one would have shoved the other.
  prove every i, a in rollers {
    every j, b in rollers { i == j or not a.overlaps(b) }
  }

  Beach(beach.lanes, beach.posts, boats, rollers)
}

fn moved_boats(beach: Beach, convoy: Convoy) -> List<Boat> fails Snag {
  proved require convoy.fits(beach)
  claim if succeeds {
    result.size == beach.boats.size and colliding_boat(result) is none
  }

  claim if succeeds {
    every b, boat in beach.boats {
      result[b].lane == boat.lane
        and result[b].length == boat.length
        and result[b].bow() <= rows
        and result[b].stern == boat.stern + if convoy.boats[b] { 2 } else { 0 }
    }
  }

  var boats = List<Boat>()
  for b, boat in beach.boats {
    travel = if convoy.boats[b] { hull_travel } else { 0 }
    if boat.bow() + travel > rows { fail Snag.boat_at_wall(b) }
    boats.push(Boat { ..boat, stern: boat.stern + travel })
  }

  if colliding_boat(boats) is some(b) { fail Snag.boat_meets_boat(b) }
  boats
}

fn moved_rollers(beach: Beach, convoy: Convoy) -> List<Roller> fails Snag {
  proved require convoy.fits(beach)
  claim if succeeds { result.size == beach.rollers.size }
  claim if succeeds {
    every r, roller in beach.rollers {
      result[r].lane == roller.lane
        and result[r].span == roller.span
        and not result[r].hits_any(beach.posts)
        and result[r].row == roller.row + if convoy.rollers[r] { 1 } else { 0 }
    }
  }

  var rollers = List<Roller>()
  for r, roller in beach.rollers {
    row = roller.row + if convoy.rollers[r] { roller_travel } else { 0 }
    if row >= rows { fail Snag.roller_at_wall(r) }
    if roller.at(row).hits_any(beach.posts) { fail Snag.roller_meets_post(r) }
    rollers.push(roller.at(row))
  }

  rollers
}
