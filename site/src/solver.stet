// Finds the shortest way to save a fleet. It's an A* search over the game's own moves.
import ./beach { Beach, tide_mark }
import ./carry { is_pinned, resting_places }
import ./convoy { hull_travel }
import ./game { is_rescue, reached }
import ./laws { has_same_ground, is_at_rest }
import ./moves { Layout, Move, Step, beach_after, is_layout_of, layout_of, try_move }
import ./pruning { every_step_has_a_short_cut, is_worth_trying }
import ./winning {
  a_safe_fleet_ends_the_way, a_step_stays_on_the_way, alike_beaches_win_alike, are_alike, can_win,
  is_on_the_way, leads_from,
}

part solver_proof

// A search gives up once it has met more positions than this. It counts them, and not the time that
// it takes, so that every device gets the same answer.
pub const most_positions = 50_000

// A search of this many is over in a blink, so it needn't be sent to a worker.
pub const few_positions = 1000

pub data TooLarge {}

// `least_total` counts the moves so far, and the fewest that could still be needed.
data Attempt { beach: Beach, moves: List<Move>, least_total: Int }

// A search as it goes. `met` has every attempt that has ever been in the queue.
type Search {
  queue: Heap<Attempt>,
  fewest_to: Map<Layout, Int>,
  start: ProofOnly<Beach>,
  met: ProofOnly<List<Attempt>>,
}
  claim is_heap(@queue.items(), is_likelier)
  claim every queued in @queue.items() { @met.has(queued) }
  claim every attempt in @met { attempt.is_true_from(@start) }
  claim every layout, fewest in @fewest_to {
    any attempt in @met {
      is_layout_of(layout, attempt.beach) and attempt.moves.size <= fewest
    }
  }

// Returns none if it can't be done in `limit` moves.
pub fn shortest_rescue(start: Beach, limit: Int, most: Int = most_positions) -> List<Move>?
    fails TooLarge {
  claim if succeeds and result is some(moves) { is_rescue(start, moves, limit) }
  claim if succeeds and result is some(moves) { can_win(start, moves.size) }

  // No win is missed, and none is shorter.
  claim every count: Int {
    if succeeds and is_at_rest(start) and count <= limit and can_win(start, count) {
      result is some(moves) and moves.size <= count
    }
  }

  var search = Search(start)
  loop {
    invariant if is_at_rest(start) { is_unbroken(search.met, search.queue.items()) }

    spec queued = search.queue.items()
    prove every count: Int {
      if is_at_rest(start) and can_win(start, count) {
        any it in queued { it.least_total <= count }
      }
    } by {
      a_win_stays_queued(start, search.met, queued, start, 0, count)
    }

    attempt = search.take_likeliest() else return none
    if attempt.least_total > limit { return none }
    if attempt.beach.is_fleet_safe() {
      proof a_safe_fleet_ends_the_way(start, attempt.moves.size, attempt.beach)
      return attempt.moves
    }

    if search.fewest_to.size > most { fail TooLarge {} }
    search.follow_up(attempt)
  }
}

fn Search.new(start: Beach) -> Search {
  claim result.start == start and has_met(result.met, start, 0)
  claim is_unbroken(result.met, result.queue.items())

  first = Attempt { beach: start, moves: [], least_total: hauls_needed(start) }
  spec met = [first]
  var queue = Heap<Attempt>()
  queue.push(first, is_likelier)
  Search { queue, fewest_to: Map(), start: proof_only(start), met: proof_only(met) }
}

fn Search.take_likeliest(edit self) -> Attempt? {
  claim @start == old @start and @met == old @met
  claim if result is some(attempt) { @met.has(attempt) }
  claim every it in (old @queue).items() {
    result is some(attempt)
      and attempt.least_total <= it.least_total
      and (it == attempt or @queue.items().has(it))
  }

  @queue.pop(is_likelier)
}

fn Search.follow_up(edit self, attempt: Attempt) {
  proved require attempt.is_true_from(@start) and not attempt.beach.is_fleet_safe()
  claim @has_grown_from(old self)
  claim if is_at_rest(@start) { is_followed_up(@met, attempt) }

  steps = possible_steps(attempt.beach)
  for step in steps { @offer(attempt, step) }
}

// Queues this step, unless its position has already been reached in as few moves.
fn Search.offer(edit self, attempt: Attempt, step: Step) {
  proved require attempt.is_true_from(@start) and not attempt.beach.is_fleet_safe()
  proved require is_step_from(attempt.beach, step)
  claim @has_grown_from(old self) and has_met(@met, step.after, attempt.moves.size + 1)

  (layout, made) = (layout_of(step.after), attempt.moves.size + 1)
  prove is_position_on(@start, step.after)
  if @fewest_to.get(layout) is some(fewest) and fewest <= made {
    prove every it in @met {
      if is_layout_of(layout, it.beach) { are_alike(step.after, it.beach) }
    } by {
      prove it.beach.boats == step.after.boats
    }

    return
  }

  least_total = made + hauls_needed(step.after)
  next = Attempt { beach: step.after, moves: attempt.moves + [step.move], least_total }
  proof a_step_stays_on_the_way(@start, attempt.moves.size, step)
  @met = proof_only(@met + [next])
  @fewest_to[layout] = made
  @queue.push(next, is_likelier)
}

fn is_likelier(a: Attempt, b: Attempt) -> Bool {
  (a.least_total, -a.moves.size) < (b.least_total, -b.moves.size)
}

// The lowest boat has to be hauled this often, whatever else happens.
fn hauls_needed(beach: Beach) -> Int {
  claim result >= 0 and needs_at_least(beach, result)

  lowest = beach.boats.map(boat => boat.stern).min() else return 0
  max(0, tide_mark - lowest).ceil_div(hull_travel)
}

pub fn possible_steps(beach: Beach) -> List<Step> {
  claim every step in result { is_step_from(beach, step) }

  // They lead everywhere that a lawful move could.
  claim every step: Step {
    if is_at_rest(beach) and leads_from(beach, step) {
      any it in result { it.after == step.after }
    }
  }

  moves = moves_to_try(beach)
  var steps = List<Step>()
  for at, move in moves {
    invariant every step: Step {
      if leads_from(beach, step) and moves[..at].has(step.move) { steps.has(step) }
    }

    steps.push(try_move(beach, move) catch _ { continue })
  }

  prove every step: Step {
    if is_at_rest(beach) and leads_from(beach, step) {
      any it in steps { it.after == step.after }
    }
  } by {
    every_step_has_a_short_cut(step)
  }

  steps
}

// A roller that's put anywhere else just rolls to a resting place, so only those are tried.
fn moves_to_try(beach: Beach) -> List<Move> {
  claim every move: Move {
    if is_worth_trying(beach, move) { result.has(move) }
  }

  var moves = List.filled_by(beach.boats.size, boat => Move.haul(boat))
  prove every boat in 0..beach.boats.size { moves.has(:haul(boat)) }

  for index, roller in beach.rollers {
    invariant every move: Move {
      if is_worth_trying(beach, move) {
        moves.has(move) or (move is :carry(log, _, _) and log >= index)
      }
    }

    if not is_pinned(beach, roller) { moves.append(carries_of(beach, index)) }
  }

  moves
}

fn carries_of(beach: Beach, index: Int) -> List<Move> {
  claim every move: Move {
    if is_worth_trying(beach, move) and move is :carry(log, _, _) and log == index {
      result.has(move)
    }
  }

  resting_places(beach, index).map(place => Move.carry(index, place.lane, place.row))
}
