// The solver only tries carrying a log to a resting place. This proves that it misses nothing by
// that. None of it is compiled.
import ./beach { Beach, Roller, rows }
import ./carry { is_pinned, is_resting_place }
import ./laws { is_at_rest, is_lawful_rolling, is_lawful_step }
import ./moves { Move, Step }
import ./rolling { rollings_agree_below }
import ./winning { leads_from }

// A haul, or a carry to a new place where something catches the log.
pub spec fn is_worth_trying(beach: Beach, move: Move) -> Bool {
  match move {
    :haul(boat) => 0 <= boat < beach.boats.size
    :carry(log, lane, row) => 0 <= log < beach.rollers.size
      and not is_pinned(beach, beach.rollers[log])
      and is_resting_place(beach, log, Roller { ..beach.rollers[log], lane, row })
  }
}

pub spec fn has_a_short_cut(step: Step) -> Bool {
  any other: Step {
    leads_from(step.before, other)
      and other.after == step.after
      and is_worth_trying(step.before, other.move)
  }
}

// If the log would roll, it might as well have been put down a row lower.
pub proof fn every_step_has_a_short_cut(step: Step) {
  require is_lawful_step(step) and is_at_rest(step.before)
  decreases if step.move is :carry(_, _, row) { row } else { 0 }
  claim has_a_short_cut(step)

  if step.move is :carry(log, lane, row) {
    place = step.shifted.rollers[log]
    if step.before.would_roll(log, place) {
      shifted = lowered(step.shifted, log)
      lowered_log_rolls_the_same(step.shifted, step.after, log)
      every_step_has_a_short_cut(Step { ..step, move: :carry(log, lane, row - 1), shifted })
    } else if place == step.before.rollers[log] {
      // Nothing would have moved, so this wasn't a lawful step.
      prove step.shifted == step.before
      rollings_agree_below(step.before, step.before, step.after, rows)
    }
  }
}

spec fn lowered(beach: Beach, log: Int) -> Beach {
  require 0 <= log < beach.rollers.size and beach.would_roll(log, beach.rollers[log])

  place = beach.rollers[log]
  Beach(
    beach.lanes,
    beach.posts,
    beach.boats,
    beach.rollers.with_item_at(log, place.at(place.row - 1)),
  )
}

proof fn lowered_log_rolls_the_same(beach: Beach, after: Beach, log: Int) {
  require 0 <= log < beach.rollers.size and beach.would_roll(log, beach.rollers[log])
  require is_lawful_rolling(beach, after)
  claim is_lawful_rolling(lowered(beach, log), after)

  prove after.rollers[log].row < beach.rollers[log].row
}
