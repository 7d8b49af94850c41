// Works out what to tell a player who's stuck.
import ./game { Game }
import ./moves { Move }
import ./solver { shortest_rescue }

// `take_back` is the fewest moves to undo before the game can be won again.
pub type Hint = make(Move) | take_back(moves: Int)

// It's none if the game is won, or if it couldn't be won even from the start.
pub fn hint_for(game: Game) -> Hint? {
  if rescue(game) is some(moves) { return :make(try moves.first()) }

  // A game that can't be won stays that way, so this can be a binary search.
  counts = List.filled_by(game.moves.size, count => count)
  hopeless_from = counts.partition_point(count => rescue(game.rewound_to(count)) is not none)
  if hopeless_from == 0 { return none }
  :take_back(game.moves.size - hopeless_from + 1)
}

fn rescue(game: Game) -> List<Move>? { shortest_rescue(game.beach, game.moves_left()) }
