// A whole move: a haul or a carry, and then the rolling that follows it.
import json { Json }
import ./beach { Beach, Lane, Roller, Row, most_lanes, rows }
import ./carry { Hitch, carry }
import ./haul { Snag, haul }
import ./laws {
  has_logs_in_the_same_places, is_lawful_step, lawful_step_topples_nothing,
  topples_no_boat_in_danger,
}
import ./rolling { settled }

// The numbers are positions in the beach's lists, which never change.
pub type Move = haul(boat: Int) | carry(roller: Int, lane: Lane, row: Row)
Move is Json

pub type Refusal = snag(Snag) | hitch(Hitch) | changes_nothing | no_such_thing | game_over

// `shifted` is the beach once the haul or the carry is made, before anything has rolled.
pub data Step { move: Move, before: Beach, shifted: Beach, after: Beach }

// How many rollers this move has left with no hull on them.
pub fn Step.dropped_count(self) -> Int {
  var count = 0
  for r, roller in @before.rollers {
    if @before.is_loaded(roller) and not @after.is_loaded(@after.rollers[r]) { count += 1 }
  }

  count
}

pub fn try_move(before: Beach, move: Move) -> Step fails Refusal {
  claim if succeeds {
    result.move == move and result.before == before and is_lawful_step(result)
  }

  claim if succeeds { topples_no_boat_in_danger(before, result.after) }

  // No move that the laws allow is refused, and they leave only one way for it to end.
  claim every other: Step {
    if other.before == before and other.move == move and is_lawful_step(other) {
      succeeds and result == other
    }
  }

  shifted = shift(before, move)
  after = settled(shifted)
  proof layouts_compare_places(before, after)
  if move is :carry(_, _, _) and layout_of(after) == layout_of(before) {
    fail Refusal.changes_nothing
  }

  step = Step { move, before, shifted, after }
  proof lawful_step_topples_nothing(step)
  step
}

pub fn is_allowed(beach: Beach, move: Move) -> Bool {
  _ = try_move(beach, move) catch _ { return false }
  true
}

// The beach that a move leaves, or none if it's refused.
pub spec fn beach_after(beach: Beach, move: Move) -> Beach? {
  if try_move(beach, move) returns step { step.after } else { none }
}

pub fn has_allowed_move(beach: Beach) -> Bool {
  claim result == any move: Move { is_allowed(beach, move) }

  for boat in 0..beach.boats.size {
    if is_allowed(beach, :haul(boat)) { return true }
  }

  for roller in 0..beach.rollers.size {
    invariant every earlier in 0..roller { has_no_carry(beach, earlier) }

    for lane in 0..most_lanes {
      for row in 0..rows {
        if is_allowed(beach, :carry(roller, lane, row)) { return true }
      }
    }
  }

  prove every boat: Int { not is_allowed(beach, :haul(boat)) }
  prove every roller: Int { has_no_carry(beach, roller) }
  prove every move: Move { not is_allowed(beach, move) }
  false
}

spec fn has_no_carry(beach: Beach, roller: Int) -> Bool {
  every lane: Lane {
    every row: Row { not is_allowed(beach, :carry(roller, lane, row)) }
  }
}

fn shift(beach: Beach, move: Move) -> Beach fails Refusal {
  match move {
    :haul(boat) => {
      if not 0 <= boat < beach.boats.size { fail Refusal.no_such_thing }
      haul(beach, boat) catch snag { fail Refusal.snag(snag) }
    }
    :carry(roller, lane, row) => {
      if not 0 <= roller < beach.rollers.size { fail Refusal.no_such_thing }
      carry(beach, roller, lane, row) catch hitch { fail Refusal.hitch(hitch) }
    }
  }
}

// Where everything is, without regard to which of two like rollers is which.
pub data Layout { sterns: List<Int>, rollers: List<Roller> }

pub spec fn is_layout_of(layout: Layout, beach: Beach) -> Bool {
  layout.sterns.size == beach.boats.size
    and (every b, boat in beach.boats { layout.sterns[b] == boat.stern })
    and is_permutation(layout.rollers, beach.rollers)
}

pub fn layout_of(beach: Beach) -> Layout {
  claim is_layout_of(result, beach)

  Layout {
    sterns: beach.boats.map(boat => boat.stern),
    rollers: beach.rollers.sorted_by(roller => (roller.row, roller.lane)),
  }
}

proof fn layouts_compare_places(one: Beach, other: Beach) {
  claim if one.boats == other.boats {
    (layout_of(one) == layout_of(other)) == has_logs_in_the_same_places(one, other)
  }

  layout_is_in_order(one)
  layout_is_in_order(other)
  if has_logs_in_the_same_places(one, other) {
    same_members_sorted(layout_of(one).rollers, layout_of(other).rollers, comes_before)
  }
}

proof fn layout_is_in_order(beach: Beach) {
  claim layout_of(beach).rollers.strictly_sorted(comes_before)
  claim is_permutation(layout_of(beach).rollers, beach.rollers)
}

spec fn comes_before(a: Roller, b: Roller) -> Bool {
  a.row < b.row or (a.row == b.row and a.lane < b.lane)
}
