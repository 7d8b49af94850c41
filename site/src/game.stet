// One game on a beach, against a limit of moves.
import ./beach { Beach }
import ./laws { has_same_logs, is_lawful_step }
import ./moves { Move, Refusal, Step, beach_after, has_allowed_move, is_allowed, try_move }
import ./winning { a_step_stays_on_the_way, can_win, has_par, is_on_the_way }

pub type Outcome = playing | won | lost

// Only `play` can change a game, so whatever the page does, it can't get round the rules.
pub type Game {
  pub readonly start: Beach,
  pub readonly beach: Beach,
  pub readonly limit: Size,
  pub readonly moves: List<Move> = [],
}
  claim has_same_logs(@start, @beach)
  claim @moves.size <= @limit
  claim is_on_the_way(@start, @moves.size, @beach)

  // The moves are a true record, so they're all that has to be saved.
  claim reached(@start, @moves) == some(@beach)

// Where these moves lead. It's none if one is refused, or comes after the fleet is safe.
pub spec fn reached(start: Beach, moves: [Move]) -> Beach? {
  last = moves.last() else return start
  before = try reached(start, moves[..moves.size - 1])
  if before.is_fleet_safe() { none } else { beach_after(before, last) }
}

pub spec fn is_rescue(start: Beach, moves: [Move], limit: Int) -> Bool {
  moves.size <= limit and reached(start, moves) is some(end) and end.is_fleet_safe()
}

pub fn Game.new(start: Beach, limit: Size) -> Game {
  claim result.start == start and result.beach == start
  claim result.limit == limit and result.moves.is_empty()

  Game { start, beach: start, limit }
}

pub fn Game.moves_left(self) -> Int { @limit - @moves.size }

pub fn Game.outcome(self) -> Outcome {
  claim (result == :won) == every boat in @beach.boats { boat.stern >= 8 }
  claim if result != :won { (result == :lost) == (@moves.size == @limit) }

  if @beach.is_fleet_safe() { return :won }
  if @moves_left() == 0 { :lost } else { :playing }
}

// The game isn't over, and yet `play` would refuse every move.
pub fn Game.is_at_standstill(self) -> Bool {
  claim result == (@outcome() == :playing and every move: Move { not is_allowed(@beach, move) })

  @outcome() == :playing and not has_allowed_move(@beach)
}

pub fn Game.play(edit self, move: Move) -> Step fails Refusal {
  claim succeeds == ((old self).outcome() == :playing and is_allowed(old @beach, move))
  claim @start == old @start and @limit == old @limit
  claim if fails { identical(self, old self) }
  claim if succeeds {
    (old self).outcome() == :playing and @moves == old @moves + [move]
  }

  claim if succeeds { result.move == move and is_lawful_step(result) }
  claim if succeeds { result.before == old @beach and result.after == @beach }

  if @outcome() != :playing { fail Refusal.game_over }
  step = try_move(@beach, move)
  proof a_step_stays_on_the_way(@start, @moves.size, step)
  @beach = step.after
  @moves.push(move)
  step
}

// The game as it stood after its first few moves.
pub fn Game.rewound_to(self, move_count: Int) -> Game {
  proved require 0 <= move_count <= @moves.size
  claim result.start == @start and result.limit == @limit
  claim result.moves == @moves[..move_count]

  proof first_moves_lead_somewhere(@start, @moves, move_count)
  replay(@start, @limit, @moves.first_items(move_count))
}

// Stops at the first move that the rules refuse, since saved moves may have been tampered with.
pub fn replay(start: Beach, limit: Size, moves: [Move]) -> Game {
  claim result.start == start and result.limit == limit
  claim result.moves.size <= moves.size and result.moves == moves[..result.moves.size]
  claim if moves.get(result.moves.size) is some(next) {
    result.outcome() != :playing or not is_allowed(result.beach, next)
  }

  claim if moves.size <= limit and reached(start, moves) is not none { result.moves == moves }

  var game = Game(start, limit)
  for move in moves {
    proof first_moves_lead_somewhere(start, moves, game.moves.size + 1)
    _ = game.play(move) catch _ { break }
  }

  game
}

// Saving a game's moves and replaying them gives that very game.
pub proof fn replay_restores(game: Game) {
  claim replay(game.start, game.limit, game.moves) == game
}

// However a game went on, rewinding it gives the very game that it once was.
pub proof fn rewinding_restores(earlier: Game, later: Game) {
  require later.start == earlier.start and later.limit == earlier.limit
  require earlier.moves.size <= later.moves.size
    and later.moves[..earlier.moves.size] == earlier.moves
  claim later.rewound_to(earlier.moves.size) == earlier
}

// What the solver calls a rescue is one that `play` would take to the end, and call a win.
pub proof fn rescue_wins(start: Beach, limit: Size, moves: [Move]) {
  require is_rescue(start, moves, limit)
  claim replay(start, limit, moves).outcome() == :won
}

// Nobody ever beats a par.
pub proof fn no_win_is_under_par(game: Game, par: Int) {
  require game.outcome() == :won and has_par(game.start, par)
  claim game.moves.size >= par

  prove can_win(game.start, game.moves.size)
}

proof fn first_moves_lead_somewhere(start: Beach, moves: [Move], count: Int) {
  require 0 <= count <= moves.size
  claim if reached(start, moves) is not none { reached(start, moves[..count]) is not none }

  if count < moves.size {
    first_moves_lead_somewhere(start, moves[..moves.size - 1], count)
  }
}
