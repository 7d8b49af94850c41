// The rules that the game must never break, written for the prover. None of this is compiled, and
// it calls none of the code that it judges.
import ./beach { Beach, Boat, Roller }

pub spec fn is_lawful_haul(before: Beach, after: Beach) -> Bool {
  has_same_logs(before, after)
    and has_same_fleet(before, after)
    and loaded_logs_go_half_as_far(before, after)
    and moving_boats_stay_balanced(before, after)
}

// No log is ever created or lost, or changes its length.
pub spec fn has_same_logs(before: Beach, after: Beach) -> Bool {
  after.rollers.size == before.rollers.size
    and every r, roller in before.rollers { after.rollers[r].span == roller.span }
}

// Each boat stays where it is, or goes two rows up its own lane.
pub spec fn has_same_fleet(before: Beach, after: Beach) -> Bool {
  after.boats.size == before.boats.size and every b, boat in before.boats {
    after.boats[b].lane == boat.lane
      and after.boats[b].length == boat.length
      and (after.boats[b].stern == boat.stern or after.boats[b].stern == boat.stern + 2)
  }
}

// A log that's under a hull at either end of a haul travels exactly half as far as that hull. This
// covers the hulls that stand still too.
pub spec fn loaded_logs_go_half_as_far(before: Beach, after: Beach) -> Bool {
  every b, boat in before.boats {
    every r, roller in before.rollers {
      if is_under(roller, boat) or is_under(after.rollers[r], after.boats[b]) {
        after.boats[b].stern - boat.stern == 2 * (after.rollers[r].row - roller.row)
          and after.rollers[r].lane == roller.lane
      }
    }
  }
}

// Every boat that moves has a log on each side of its middle, when it starts and when it stops.
pub spec fn moving_boats_stay_balanced(before: Beach, after: Beach) -> Bool {
  every b, boat in before.boats {
    after.boats[b] == boat
      or (is_balanced(boat, before.rollers) and is_balanced(after.boats[b], after.rollers))
  }
}

// Both middles are doubled, so that they're whole numbers.
pub spec fn is_balanced(boat: Boat, rollers: [Roller]) -> Bool {
  middle = 2 * boat.stern + boat.length
  (any roller in rollers { is_under(roller, boat) and 2 * roller.row + 1 < middle })
    and (any roller in rollers { is_under(roller, boat) and 2 * roller.row + 1 > middle })
}

pub spec fn is_under(roller: Roller, boat: Boat) -> Bool {
  roller.lane <= boat.lane < roller.lane + roller.span
    and boat.stern <= roller.row < boat.stern + boat.length
}
