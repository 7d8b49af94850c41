// The rules that the game must never break, written for the prover. None of this is compiled. It
// has its own words for "under" and "balanced", so that a slip in the game's can't hide here too.
import ./beach { Beach, Boat, Roller, Side, rows, tide_mark }
import ./haul { Snag }
import ./moves { Step }

pub spec fn is_lawful_step(step: Step) -> Bool {
  is_lawful_rolling(step.shifted, step.after) and match step.move {
    :haul(boat) => is_lawful_haul(step.before, step.shifted, boat)
    :carry(roller, lane, row) => is_lawful_carry(step.before, step.shifted, roller, lane, row)
      and not has_logs_in_the_same_places(step.before, step.after)
  }
}

// It doesn't matter which of two like logs is which.
pub spec fn has_logs_in_the_same_places(one: Beach, other: Beach) -> Bool {
  (every roller in one.rollers { other.rollers.has(roller) })
    and every roller in other.rollers { one.rollers.has(roller) }
}

pub spec fn is_lawful_haul(before: Beach, after: Beach, hauled: Int) -> Bool {
  has_same_logs(before, after)
    and has_same_ground(before, after)
    and has_same_fleet(before, after)
    and 0 <= hauled < before.boats.size
    and after.boats[hauled].stern == before.boats[hauled].stern + 2
    and loaded_logs_go_half_as_far(before, after)
    and logs_go_only_where_pushed(before, after)
    and moves_only_what_it_must(before, after, hauled)
    and moving_boats_stay_balanced(before, after)
}

// A carry moves one log to the place that was asked for, and nothing else. It never takes one from
// under a boat that's still in danger, or puts one under a hull.
pub spec fn is_lawful_carry(
  before: Beach,
  after: Beach,
  carried: Int,
  lane: Int,
  row: Int,
) -> Bool {
  has_same_logs(before, after)
    and has_same_ground(before, after)
    and after.boats == before.boats
    and (every r, roller in before.rollers { r == carried or after.rollers[r] == roller })
    and 0 <= carried < before.rollers.size
    and after.rollers[carried].lane == lane
    and after.rollers[carried].row == row
    and every boat in before.boats {
      (boat.stern >= tide_mark or not is_under(before.rollers[carried], boat))
        and not is_under(after.rollers[carried], boat)
    }
}

// A loaded log stays where it is. Any other goes straight downhill, never through a post, a hull or
// another log, and stops only when it's caught.
pub spec fn is_lawful_rolling(before: Beach, after: Beach) -> Bool {
  has_rolled_lawfully_so_far(before, after) and is_at_rest(after)
}

pub spec fn is_at_rest(beach: Beach) -> Bool {
  every roller in beach.rollers { is_covered(beach, roller) or is_caught(beach, roller) }
}

pub spec fn has_rolled_lawfully_so_far(before: Beach, after: Beach) -> Bool {
  has_same_logs(before, after)
    and has_same_ground(before, after)
    and after.boats == before.boats
    and logs_keep_their_order(before, after)
    and every r, from in before.rollers {
      to = after.rollers[r]
      to.lane == from.lane
        and to.row <= from.row
        and (to == from or not is_covered(before, from))
        and every row in to.row..from.row { not is_barred(before, from.at(row)) }
    }
}

spec fn logs_keep_their_order(before: Beach, after: Beach) -> Bool {
  every u, upper in before.rollers {
    every l, lower in before.rollers {
      if share_a_lane(upper, lower) and upper.row > lower.row {
        after.rollers[u].row > after.rollers[l].row
      }
    }
  }
}

spec fn is_covered(beach: Beach, roller: Roller) -> Bool {
  any boat in beach.boats { is_under(roller, boat) }
}

spec fn is_barred(beach: Beach, place: Roller) -> Bool {
  is_covered(beach, place) or place.hits_any(beach.posts)
}

spec fn is_caught(beach: Beach, roller: Roller) -> Bool {
  if roller.row == 0 { return true }
  below = roller.at(roller.row - 1)
  is_barred(beach, below) or any other in beach.rollers { other.overlaps(below) }
}

// No log is ever created or lost, or changes its length.
pub spec fn has_same_logs(before: Beach, after: Beach) -> Bool {
  after.rollers.size == before.rollers.size
    and every r, roller in before.rollers { after.rollers[r].span == roller.span }
}

pub spec fn has_same_ground(before: Beach, after: Beach) -> Bool {
  after.lanes == before.lanes and after.posts == before.posts
}

// Each boat stays where it is, or goes two rows up its own lane.
pub spec fn has_same_fleet(before: Beach, after: Beach) -> Bool {
  after.boats.size == before.boats.size and every b, boat in before.boats {
    after.boats[b].lane == boat.lane
      and after.boats[b].length == boat.length
      and (after.boats[b].stern == boat.stern or after.boats[b].stern == boat.stern + 2)
  }
}

// A log that's under a hull at either end of a haul travels exactly half as far as that hull. This
// covers the hulls that stand still too.
pub spec fn loaded_logs_go_half_as_far(before: Beach, after: Beach) -> Bool {
  every b, boat in before.boats {
    every r, roller in before.rollers {
      if is_under(roller, boat) or is_under(after.rollers[r], after.boats[b]) {
        after.boats[b].stern - boat.stern == 2 * (after.rollers[r].row - roller.row)
          and after.rollers[r].lane == roller.lane
      }
    }
  }
}

// Any log, loaded or not, keeps its lane. It goes one row uphill if it's pushed, and otherwise
// stays.
pub spec fn logs_go_only_where_pushed(before: Beach, after: Beach) -> Bool {
  every r, roller in before.rollers {
    after.rollers[r].lane == roller.lane
      and after.rollers[r].row == roller.row + if is_pushed(before, after, roller) { 1 } else { 0 }
  }
}

spec fn is_pushed(before: Beach, after: Beach, roller: Roller) -> Bool {
  (any b, boat in before.boats { after.boats[b] != boat and is_in_reach(roller, boat) })
    or (any r, other in before.rollers {
      after.rollers[r] != other and lies_against(roller, other)
    })
}

// Each list says, by position on the beach, whether that boat or log is in the group.
pub spec data Group { boats: List<Bool>, logs: List<Bool> }

// If a group has the hauled boat, and would push or carry nothing outside itself, then nothing
// outside it moves. Without this law, a boat in another lane could set off on its own logs.
pub spec fn moves_only_what_it_must(before: Beach, after: Beach, hauled: Int) -> Bool {
  every group: Group {
    if group.could_go_alone(before, hauled) { group.includes(moved_between(before, after)) }
  }
}

pub spec fn moved_between(before: Beach, after: Beach) -> Group {
  Group {
    boats: range_list(0, before.boats.size).map(b => after.boats[b] != before.boats[b]),
    logs: range_list(0, before.rollers.size).map(r => after.rollers[r] != before.rollers[r]),
  }
}

pub spec fn Group.could_go_alone(self, beach: Beach, hauled: Int) -> Bool {
  @boats.size == beach.boats.size
    and @logs.size == beach.rollers.size
    and 0 <= hauled < @boats.size
    and @boats[hauled]
    and every r, roller in beach.rollers {
      (every b, boat in beach.boats {
        (if @boats[b] and is_in_reach(roller, boat) { @logs[r] })
          and (if @logs[r] and is_under(roller, boat) { @boats[b] })
      })
        and every l, lower in beach.rollers {
          if @logs[l] and lies_against(roller, lower) { @logs[r] }
        }
    }
}

pub spec fn Group.includes(self, other: Group) -> Bool {
  @boats.size == other.boats.size
    and @logs.size == other.logs.size
    and (every b, is_in in other.boats {
      if is_in { @boats[b] }
    })
    and every r, is_in in other.logs {
      if is_in { @logs[r] }
    }
}

// The log is under the hull, or in the two rows ahead of its bow.
spec fn is_in_reach(roller: Roller, boat: Boat) -> Bool {
  lies_across(roller, boat.lane) and boat.stern <= roller.row < boat.stern + boat.length + 2
}

spec fn lies_against(upper: Roller, lower: Roller) -> Bool {
  upper.row == lower.row + 1 and share_a_lane(upper, lower)
}

spec fn share_a_lane(a: Roller, b: Roller) -> Bool {
  lies_across(a, b.lane) or lies_across(b, a.lane)
}

spec fn lies_across(roller: Roller, lane: Int) -> Bool {
  roller.lane <= lane < roller.lane + roller.span
}

// Every boat that moves has a log on each side of its middle, when it starts and when it stops.
pub spec fn moving_boats_stay_balanced(before: Beach, after: Beach) -> Bool {
  every b, boat in before.boats {
    after.boats[b] == boat
      or (is_balanced(boat, before.rollers) and is_balanced(after.boats[b], after.rollers))
  }
}

// The reason for refusing a haul names something that would move, and says truly what would befall
// it. The page marks that boat or log.
pub spec fn is_true_reason(snag: Snag, beach: Beach, moving: Group) -> Bool {
  match snag {
    :tips(b, side) => moving.has_boat(b) and would_be_bare(beach, moving, beach.boats[b], side)
    :boat_at_wall(b) => moving.has_boat(b) and beach.boats[b].bow() + 2 > rows
    :boat_meets_boat(b) => moving.has_boat(b) and any a, ahead in beach.boats {
      not moving.has_boat(a) and would_ram(beach.boats[b], ahead)
    }
    :roller_at_wall(r) => moving.has_log(r) and beach.rollers[r].row == rows - 1
    :roller_meets_post(r) => moving.has_log(r)
      and beach.rollers[r].row < rows - 1
      and beach.rollers[r].at(beach.rollers[r].row + 1).hits_any(beach.posts)
    :roller_meets_stern(r, b) => moving.has_log(r) and any a, ahead in beach.boats {
      a == b
        and not moving.has_boat(a)
        and lies_across(beach.rollers[r], ahead.lane)
        and ahead.stern == beach.rollers[r].row + 1
    }
  }
}

spec fn Group.has_boat(self, b: Int) -> Bool { 0 <= b < @boats.size and @boats[b] }

spec fn Group.has_log(self, r: Int) -> Bool { 0 <= r < @logs.size and @logs[r] }

spec fn would_ram(boat: Boat, ahead: Boat) -> Bool {
  ahead.lane == boat.lane and 0 <= ahead.stern - (boat.stern + boat.length) < 2
}

// That half of the hull has no log under it now, or would have none after the haul.
spec fn would_be_bare(beach: Beach, moving: Group, boat: Boat, side: Side) -> Bool {
  (every roller in beach.rollers {
    not (lies_across(roller, boat.lane) and is_in_half(roller.row - boat.stern, boat.length, side))
  })
    or every r, roller in beach.rollers {
      row = roller.row + if moving.has_log(r) { 1 } else { 0 }
      not (lies_across(roller, boat.lane) and is_in_half(row - boat.stern - 2, boat.length, side))
    }
}

spec fn is_in_half(from_stern: Int, length: Int, side: Side) -> Bool {
  0 <= from_stern < length and match side {
    :aft => 2 * from_stern + 1 < length
    :fore => 2 * from_stern + 1 > length
  }
}

// Nothing that a player does can topple a boat that's still below the tide mark, whether by
// dragging it along or by taking its logs.
pub spec fn topples_no_boat_in_danger(before: Beach, after: Beach) -> Bool {
  every b, boat in before.boats {
    if boat.stern < tide_mark and is_balanced(boat, before.rollers) {
      is_balanced(after.boats[b], after.rollers)
    }
  }
}

pub proof fn lawful_step_topples_nothing(step: Step) {
  require is_lawful_step(step)
  claim topples_no_boat_in_danger(step.before, step.after)

  (before, shifted, after) = (step.before, step.shifted, step.after)

  // A boat that stands still keeps its logs, and one that moves has to end up balanced.
  prove topples_no_boat_in_danger(before, shifted)

  // Then the logs under a hull don't roll.
  prove every boat in shifted.boats {
    if is_balanced(boat, shifted.rollers) { is_balanced(boat, after.rollers) }
  }
}

// Both middles are doubled, so that they're whole numbers.
pub spec fn is_balanced(boat: Boat, rollers: [Roller]) -> Bool {
  middle = 2 * boat.stern + boat.length
  (any roller in rollers { is_under(roller, boat) and 2 * roller.row + 1 < middle })
    and (any roller in rollers { is_under(roller, boat) and 2 * roller.row + 1 > middle })
}

pub spec fn is_under(roller: Roller, boat: Boat) -> Bool {
  lies_across(roller, boat.lane) and boat.stern <= roller.row < boat.stern + boat.length
}
