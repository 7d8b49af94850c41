// What it means that a beach can be won, and the proof that the order of its lists makes no
// difference to that. None of this is compiled.
import ./beach { Beach, is_orderly }
import ./laws {
  Group, has_logs_in_the_same_places, has_rolled_lawfully_so_far, has_same_fleet, has_same_ground,
  has_same_logs, is_at_rest, is_lawful_carry, is_lawful_haul, is_lawful_rolling, is_lawful_step,
  loaded_logs_go_half_as_far, logs_go_only_where_pushed, moved_between, moves_only_what_it_must,
  moving_boats_stay_balanced,
}
import ./moves { Move, Step }

// Whether the fleet can be saved in this many lawful moves, or fewer.
pub spec fn can_win(beach: Beach, moves: Int) -> Bool {
  decreases max(moves, 0)

  if moves <= 0 { return moves == 0 and beach.is_fleet_safe() }
  beach.is_fleet_safe()
    or any step: Step { leads_from(beach, step) and can_win(step.after, moves - 1) }
}

// It can be won in `par` moves, and in no fewer.
pub spec fn has_par(beach: Beach, par: Int) -> Bool {
  can_win(beach, par) and every moves: Int {
    if can_win(beach, moves) { moves >= par }
  }
}

pub spec fn leads_from(beach: Beach, step: Step) -> Bool {
  opaque

  step.before == beach and is_lawful_step(step)
}

// A win from `beach` gives one from `start` that's `made` moves longer.
pub spec fn is_on_the_way(start: Beach, made: Int, beach: Beach) -> Bool {
  every total: Int {
    if can_win(beach, total - made) { can_win(start, total) }
  }
}

pub proof fn a_step_stays_on_the_way(start: Beach, made: Int, step: Step) {
  require is_on_the_way(start, made, step.before) and is_lawful_step(step)
  claim is_on_the_way(start, made + 1, step.after)
}

pub proof fn a_safe_fleet_ends_the_way(start: Beach, made: Size, beach: Beach) {
  require is_on_the_way(start, made, beach) and beach.is_fleet_safe()
  claim can_win(start, made)
}

// They have the same things in the same places, in any order.
pub spec fn are_alike(one: Beach, other: Beach) -> Bool {
  one.lanes == other.lanes
    and has_logs_in_the_same_places(one, other)
    and (every boat in one.boats { other.boats.has(boat) })
    and (every boat in other.boats { one.boats.has(boat) })
    and (every post in one.posts { other.posts.has(post) })
    and every post in other.posts { one.posts.has(post) }
}

pub proof fn alike_beaches_win_alike(one: Beach, other: Beach, moves: Int) {
  require are_alike(one, other) and can_win(one, moves)
  decreases max(moves, 0)
  claim can_win(other, moves)

  prove every step: Step {
    if moves > 0 and leads_from(one, step) and can_win(step.after, moves - 1) {
      can_win(other, moves)
    }
  } by {
    copied_step_is_lawful(step, other)
    alike_beaches_win_alike(step.after, copied_step(step, other).after, moves - 1)
  }
}

pub proof fn alike_beaches_rest_alike(one: Beach, other: Beach) {
  require are_alike(one, other) and is_at_rest(one)
  claim is_at_rest(other)
}

// In what follows, `a` becomes `a2`, and `b` is like `a` and becomes `b2`.

spec fn has_same_shape(a: Beach, a2: Beach) -> Bool {
  has_same_ground(a, a2) and a2.boats.size == a.boats.size and a2.rollers.size == a.rollers.size
}

// What started in the same place on the two beaches ends up in the same place.
spec fn change_alike(a: Beach, a2: Beach, b: Beach, b2: Beach) -> Bool {
  are_alike(a, b)
    and are_alike(a2, b2)
    and has_same_shape(a, a2)
    and has_same_shape(b, b2)
    and follows(a.boats, a2.boats, b.boats, b2.boats)
    and follows(a.rollers, a2.rollers, b.rollers, b2.rollers)
}

spec fn follows<T: Equal, U: Equal>(a: [T], a2: [U], b: [T], b2: [U]) -> Bool {
  a2.size == a.size and b2.size == b.size and every i, x in a {
    every j, y in b {
      if x == y { a2[i] == b2[j] }
    }
  }
}

spec fn position<T: Equal>(items: [T], item: T) -> Int {
  claim if items.has(item) { 0 <= result < items.size and items[result] == item }

  items.find(item) else 0
}

spec fn copied_list<T: Equal, U: Equal + Copy>(a: [T], a2: [U], b: [T]) -> [U] {
  require a2.size == a.size and every item in b { a.has(item) }
  claim result.size == b.size and every j, item in b { result[j] == a2[position(a, item)] }

  b.map(item => a2[position(a, item)])
}

spec fn copied(a: Beach, a2: Beach, b: Beach) -> Beach {
  opaque

  require are_alike(a, b) and has_same_shape(a, a2)
  claim change_alike(a, a2, b, result)

  boats = copied_list(a.boats, a2.boats, b.boats)
  rollers = copied_list(a.rollers, a2.rollers, b.rollers)
  prove follows(a.boats, a2.boats, b.boats, boats)
  prove follows(a.rollers, a2.rollers, b.rollers, rollers)
  prove is_orderly(b.lanes, b.posts, boats, rollers)
  Beach(b.lanes, b.posts, boats, rollers)
}

spec fn copied_step(step: Step, b: Beach) -> Step {
  require is_lawful_step(step) and are_alike(step.before, b)

  move: Move = match step.move {
    :haul(boat) => :haul(position(b.boats, step.before.boats[boat]))
    :carry(log, lane, row) => :carry(position(b.rollers, step.before.rollers[log]), lane, row)
  }

  shifted = copied(step.before, step.shifted, b)
  Step { move, before: b, shifted, after: copied(step.shifted, step.after, shifted) }
}

proof fn copied_step_is_lawful(step: Step, b: Beach) {
  require is_lawful_step(step) and are_alike(step.before, b)
  claim leads_from(b, copied_step(step, b)) and are_alike(step.after, copied_step(step, b).after)

  (a, twin) = (step.before, copied_step(step, b))
  copied_rolling_is_lawful(step.shifted, step.after, twin.shifted, twin.after)
  match step.move {
    :haul(boat) => copied_haul_is_lawful(
      a,
      step.shifted,
      b,
      twin.shifted,
      boat,
      position(b.boats, a.boats[boat]),
    )
    :carry(log, lane, row) => {
      copied_carry_is_lawful(
        a,
        step.shifted,
        b,
        twin.shifted,
        log,
        position(b.rollers, a.rollers[log]),
        lane,
        row,
      )
      prove not has_logs_in_the_same_places(b, twin.after)
    }
  }
}

proof fn copied_rolling_is_lawful(a: Beach, a2: Beach, b: Beach, b2: Beach) {
  require change_alike(a, a2, b, b2) and is_lawful_rolling(a, a2)
  claim is_lawful_rolling(b, b2)

  prove has_rolled_lawfully_so_far(b, b2)
}

proof fn copied_carry_is_lawful(
  a: Beach,
  a2: Beach,
  b: Beach,
  b2: Beach,
  i: Int,
  j: Int,
  lane: Int,
  row: Int,
) {
  require change_alike(a, a2, b, b2) and is_lawful_carry(a, a2, i, lane, row)
  require b.rollers.get(j) == a.rollers[i]
  claim is_lawful_carry(b, b2, j, lane, row)
}

proof fn copied_haul_is_lawful(a: Beach, a2: Beach, b: Beach, b2: Beach, i: Int, j: Int) {
  require change_alike(a, a2, b, b2) and is_lawful_haul(a, a2, i) and b.boats.get(j) == a.boats[i]
  claim is_lawful_haul(b, b2, j)

  prove has_same_logs(b, b2) and has_same_fleet(b, b2)
  prove loaded_logs_go_half_as_far(b, b2)

  copied_logs_are_pushed(a, a2, b, b2)
  copied_boats_are_balanced(a, a2, b, b2)
  prove every group: Group {
    if group.could_go_alone(b, j) { group.includes(moved_between(b, b2)) }
  } by {
    copied_haul_moves_no_more(a, a2, b, b2, i, j, group)
  }
}

proof fn copied_logs_are_pushed(a: Beach, a2: Beach, b: Beach, b2: Beach) {
  require change_alike(a, a2, b, b2) and logs_go_only_where_pushed(a, a2)
  claim logs_go_only_where_pushed(b, b2)
}

proof fn copied_boats_are_balanced(a: Beach, a2: Beach, b: Beach, b2: Beach) {
  require change_alike(a, a2, b, b2) and moving_boats_stay_balanced(a, a2)
  claim moving_boats_stay_balanced(b, b2)
}

proof fn copied_haul_moves_no_more(
  a: Beach,
  a2: Beach,
  b: Beach,
  b2: Beach,
  i: Int,
  j: Int,
  group: Group,
) {
  require change_alike(a, a2, b, b2) and moves_only_what_it_must(a, a2, i)
  require group.could_go_alone(b, j) and a.boats.get(i) == b.boats[j]
  claim group.includes(moved_between(b, b2))

  twin = Group {
    boats: copied_list(b.boats, group.boats, a.boats),
    logs: copied_list(b.rollers, group.logs, a.rollers),
  }

  prove follows(b.boats, group.boats, a.boats, twin.boats)
  prove follows(b.rollers, group.logs, a.rollers, twin.logs)

  // The same boats and logs could go alone on the first beach, so they include all that moved.
  prove twin.could_go_alone(a, i)
  prove twin.includes(moved_between(a, a2))
}
