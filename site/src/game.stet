// One attempt at a beach, against a limit of moves.
import ./beach { Beach }
import ./laws { has_same_logs, is_lawful_step }
import ./moves { Move, Refusal, Step, has_allowed_move, is_allowed, try_move }

pub type Outcome = playing | won | lost

// Only `play` can change a game, so whatever the page does, it can't get round the rules.
pub type Game {
  pub readonly start: Beach,
  pub readonly beach: Beach,
  pub readonly limit: Size,
  pub readonly moves: List<Move> = [],
}
  claim has_same_logs(@start, @beach)
  claim @moves.size <= @limit

pub fn Game.new(start: Beach, limit: Size) -> Game { Game { start, beach: start, limit } }

pub fn Game.moves_left(self) -> Int { @limit - @moves.size }

pub fn Game.outcome(self) -> Outcome {
  claim (result == :won) == every boat in @beach.boats { boat.stern >= 8 }
  claim if result != :won { (result == :lost) == (@moves.size == @limit) }

  if @beach.is_fleet_safe() { return :won }
  if @moves_left() == 0 { :lost } else { :playing }
}

// The game isn't over, and yet `play` would refuse every move.
pub fn Game.is_at_standstill(self) -> Bool {
  claim result == (@outcome() == :playing and every move: Move { not is_allowed(@beach, move) })

  @outcome() == :playing and not has_allowed_move(@beach)
}

pub fn Game.play(edit self, move: Move) -> Step fails Refusal {
  claim succeeds == ((old self).outcome() == :playing and is_allowed(old @beach, move))
  claim if fails { identical(self, old self) }
  claim if succeeds {
    (old self).outcome() == :playing and @moves == old @moves + [move]
  }

  claim if succeeds { result.move == move and is_lawful_step(result) }
  claim if succeeds { result.before == old @beach and result.after == @beach }

  if @outcome() != :playing { fail Refusal.game_over }
  step = try_move(@beach, move)
  @beach = step.after
  @moves.push(move)
  step
}

// The game as it stood after its first few moves.
pub fn Game.rewound_to(self, move_count: Int) -> Game {
  replay(@start, @limit, @moves.first_items(move_count))
}

// Stops at the first move that the rules refuse, since saved moves may have been tampered with.
pub fn replay(start: Beach, limit: Size, moves: [Move]) -> Game {
  var game = Game(start, limit)
  for move in moves {
    _ = game.play(move) catch _ { break }
  }

  game
}
