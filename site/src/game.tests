import ./helpers { chart_of, charted }

const last_two_hauls = ".....aAaA|......"

test "a game is won by the move that puts the last stern past the mark, even the last move" {
  var game = Game(charted(last_two_hauls), 2)
  _ = game.play(:haul(0))
  expect game.outcome() == :playing and game.moves_left() == 1
  _ = game.play(:haul(0))
  expect game.outcome() == :won
  expect game.play(:carry(0, 0, 15)) fails :game_over
}

test "a game is lost when the moves run out" {
  var game = Game(charted(last_two_hauls), 1)
  _ = game.play(:haul(0))
  expect game.outcome() == :lost
  expect game.play(:haul(0)) fails :game_over
}

test "a refused move costs nothing" {
  var game = Game(charted(".AaaA..........."), 5)
  expect game.play(:haul(0)) fails :snag(_)
  expect game.moves_left() == 5
}

test "a replay stops at the first move that breaks a rule" {
  game = replay(charted(".aAaA..........."), 9, [:haul(0), :haul(0), :carry(0, 0, 9)])
  expect game.moves == [:haul(0)]
  expect chart_of(game.beach) == "...AaAa........."
  expect chart_of(game.rewound_to(0).beach) == ".aAaA..........."
}

test "a game with no move to make is at a standstill, unless it's over" {
  tipping = charted(".AaaA...........")
  expect Game(tipping, 1).is_at_standstill()
  expect not Game(tipping, 0).is_at_standstill()
  expect not Game(charted("........aaaa...."), 1).is_at_standstill()
}

test "one haul or one carry is enough to go on with, even if it leads to no win" {
  expect not Game(charted(".aAaA..........."), 9).is_at_standstill()
  expect not Game(charted("|AaaA..........."), 9).is_at_standstill()
}
