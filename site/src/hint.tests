import ./game { replay }
import ./levels { levels }

fn first_beach_after(moves: [Move]) -> Game { replay(levels[0].beach(), 9, moves) }

// Each of these takes the spare log to the water, or back to the bow.
fn dawdling(count: Int) -> List<Move> {
  List.filled_by(count, i => :carry(2, 0, if i % 2 == 0 { 0 } else { 5 }))
}

test "a hint is the next move, while there's still time to win" {
  expect hint_for(first_beach_after([:haul(0), :haul(0)])) == :make(:carry(0, 0, 9))
  expect hint_for(first_beach_after(dawdling(4))) is some(:make(_))
}

test "a hint says how many moves to take back, once there isn't" {
  expect hint_for(first_beach_after(dawdling(5))) == :take_back(1)
  expect hint_for(first_beach_after(dawdling(9))) == :take_back(5)
}

test "a game that's won needs no hint" {
  moves: List<Move> = [:haul(0), :haul(0), :carry(0, 0, 9), :haul(0), :haul(0)]
  expect hint_for(first_beach_after(moves)) is none
}

test "a hint that's cut short gives up, and never guesses" {
  game = first_beach_after(dawdling(each(0..=9)))
  expect hint_for(game, most: 0) fails TooLarge {}
  for most in 1..=10 {
    hint = hint_for(game, most: most) catch _ { continue }
    expect hint == hint_for(game)
  }
}
