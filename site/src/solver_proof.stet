// Why the search misses no win, and finds a shortest one. None of this is compiled.
part of solver

spec fn is_step_from(beach: Beach, step: Step) -> Bool {
  beach_after(beach, step.move) == some(step.after) and leads_from(beach, step)
}

spec fn Attempt.is_true_from(self, start: Beach) -> Bool {
  reached(start, @moves) == some(@beach)
    and is_position_on(start, @beach)
    and is_on_the_way(start, @moves.size, @beach)
    and @moves.size <= @least_total
    and needs_at_least(@beach, @least_total - @moves.size)
}

// What no move changes, and so what a Layout can leave out.
spec fn is_position_on(start: Beach, beach: Beach) -> Bool {
  has_same_ground(start, beach)
    and (if is_at_rest(start) { is_at_rest(beach) })
    and beach.boats.size == start.boats.size
    and every b, boat in start.boats {
      beach.boats[b].lane == boat.lane and beach.boats[b].length == boat.length
    }
}

// One haul fewer would leave some boat below the tide mark.
spec fn needs_at_least(beach: Beach, hauls: Int) -> Bool {
  hauls <= 0 or any boat in beach.boats { boat.stern + 2 * (hauls - 1) < 8 }
}

// A beach like this one has been reached in `made` moves or fewer.
spec fn has_met(met: [Attempt], beach: Beach, made: Int) -> Bool {
  any attempt in met {
    are_alike(beach, attempt.beach) and attempt.moves.size <= made
  }
}

spec fn is_followed_up(met: [Attempt], attempt: Attempt) -> Bool {
  not attempt.beach.is_fleet_safe() and every step: Step {
    if leads_from(attempt.beach, step) { has_met(met, step.after, attempt.moves.size + 1) }
  }
}

spec fn is_unbroken(met: [Attempt], queued: [Attempt]) -> Bool {
  every attempt in met { queued.has(attempt) or is_followed_up(met, attempt) }
}

// Nothing has been forgotten, and whatever is new is in the queue.
spec fn Search.has_grown_from(self, earlier: Search) -> Bool {
  @start == earlier.start
    and (every it in earlier.met { @met.has(it) })
    and (every it in earlier.queue.items() { @queue.items().has(it) })
    and every it in @met { earlier.met.has(it) or @queue.items().has(it) }
}

proof fn a_win_hauls_every_boat(beach: Beach, moves: Int) {
  require can_win(beach, moves)
  decreases max(moves, 0)
  claim moves >= 0 and every boat in beach.boats { boat.stern + 2 * moves >= 8 }

  prove every step: Step {
    if moves > 0 and leads_from(beach, step) and can_win(step.after, moves - 1) {
      every boat in beach.boats { boat.stern + 2 * moves >= 8 }
    }
  } by {
    a_win_hauls_every_boat(step.after, moves - 1)
  }
}

// Follow a win from a beach that has been met. It can't end among attempts that have been followed
// up, since none of those is won, so it passes through one that's still in the queue.
proof fn a_win_stays_queued(
  start: Beach,
  met: [Attempt],
  queued: [Attempt],
  beach: Beach,
  made: Int,
  left: Int,
) {
  require is_unbroken(met, queued) and every attempt in met { attempt.is_true_from(start) }
  require has_met(met, beach, made) and can_win(beach, left)
  decreases max(left, 0)
  claim any it in queued { it.least_total <= made + left }

  if met.first_where(it => are_alike(beach, it.beach) and it.moves.size <= made) is some(attempt) {
    alike_beaches_win_alike(beach, attempt.beach, left)
    a_win_hauls_every_boat(attempt.beach, left)
    if not queued.has(attempt) {
      prove every step: Step {
        if left > 0 and leads_from(attempt.beach, step) and can_win(step.after, left - 1) {
          any it in queued { it.least_total <= made + left }
        }
      } by {
        a_win_stays_queued(start, met, queued, step.after, made + 1, left - 1)
      }
    }
  }
}
