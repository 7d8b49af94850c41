// Works out what to tell a player who's stuck.
import ./game { Game, is_rescue }
import ./moves { Move }
import ./solver { TooLarge, most_positions, shortest_rescue }

// `take_back` is the fewest moves to undo before the game can be won again.
pub type Hint = make(Move) | take_back(moves: Int)

// It's none if the game is won, or if it couldn't be won even from the start.
pub fn hint_for(game: Game, most: Int = most_positions) -> Hint? fails TooLarge {
  claim if succeeds and result is some(:make(move)) {
    any moves: List<Move> { moves.first() == some(move) and wins(game, moves) }
  }

  claim if succeeds and result is some(:take_back(count)) {
    1 <= count <= game.moves.size
      and any moves: List<Move> { wins(game.rewound_to(game.moves.size - count), moves) }
  }

  if rescue(game, most) is some(moves) { return :make(try moves.first()) }

  // A game that can't be won stays that way, so this can be a binary search.
  hopeless_from =
    game.moves.size.partition_point(count => rescue(game.rewound_to(count), most) is not none)
  if hopeless_from == 0 { return none }
  :take_back(game.moves.size - hopeless_from + 1)
}

fn rescue(game: Game, most: Int) -> List<Move>? fails TooLarge {
  claim if succeeds and result is some(moves) { wins(game, moves) }

  shortest_rescue(game.beach, game.moves_left(), most: most)
}

spec fn wins(game: Game, moves: [Move]) -> Bool {
  is_rescue(game.beach, moves, game.limit - game.moves.size)
}
