// Finds the shortest way to save a fleet. It's an A* search over the game's own moves.
import ./beach { Beach, tide_mark }
import ./carry { is_pinned, resting_places }
import ./convoy { hull_travel }
import ./game { is_rescue, reached }
import ./moves { Layout, Move, Step, beach_after, layout_of, try_move }

// A search gives up once it has met more positions than this. It counts them, and not the time that
// it takes, so that every device gets the same answer.
pub const most_positions = 50_000

// A search of this many is over in a blink, so it needn't be sent to a worker.
pub const few_positions = 1000

pub data TooLarge {}

// `least_total` counts the moves so far, and the fewest that could still be needed.
data Attempt { beach: Beach, moves: List<Move>, least_total: Int }

// Returns none if it can't be done in `limit` moves.
pub fn shortest_rescue(start: Beach, limit: Int, most: Int = most_positions) -> List<Move>?
    fails TooLarge {
  claim if succeeds and result is some(moves) { is_rescue(start, moves, limit) }

  var queue = Heap<Attempt>(), fewest_to = Map<Layout, Int>()
  queue.push(Attempt { beach: start, moves: [], least_total: hauls_needed(start) }, is_likelier)
  while queue.pop(is_likelier) is some(attempt) {
    invariant every queued in queue.items() { queued.is_true_from(start) }

    if attempt.least_total > limit { return none }
    if attempt.beach.is_fleet_safe() { return attempt.moves }
    if fewest_to.size > most { fail TooLarge {} }
    made = attempt.moves.size + 1
    for step in possible_steps(attempt.beach) {
      edit fewest = fewest_to.get_or_insert(layout_of(step.after), made + 1)
      if fewest <= made { continue }
      fewest = made
      least_total = made + hauls_needed(step.after)
      next = Attempt { beach: step.after, moves: attempt.moves + [step.move], least_total }
      queue.push(next, is_likelier)
    }
  }

  none
}

spec fn Attempt.is_true_from(self, start: Beach) -> Bool {
  reached(start, @moves) == some(@beach) and @moves.size <= @least_total
}

fn is_likelier(a: Attempt, b: Attempt) -> Bool {
  (a.least_total, -a.moves.size) < (b.least_total, -b.moves.size)
}

// The lowest boat has to be hauled this often, whatever else happens.
fn hauls_needed(beach: Beach) -> Int {
  lowest = beach.boats.map(boat => boat.stern).min() else return 0
  max(0, tide_mark - lowest).ceil_div(hull_travel)
}

// A roller that's put anywhere else just rolls to a resting place, so only those are tried.
pub fn possible_steps(beach: Beach) -> List<Step> {
  claim every step in result { beach_after(beach, step.move) == some(step.after) }

  var moves = List.filled_by(beach.boats.size, boat => Move.haul(boat))
  for index, roller in beach.rollers {
    if is_pinned(beach, roller) { continue }
    for place in resting_places(beach, index) { moves.push(:carry(index, place.lane, place.row)) }
  }

  var steps = List<Step>()
  for move in moves {
    steps.push(try_move(beach, move) catch _ { continue })
  }

  steps
}
