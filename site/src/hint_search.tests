// It's proved that a hint leads to a win. That the win is a shortest one, and that no win is
// missed, is checked here against a map of every position, made with none of the solver's code.
import random
import ./beach { Beach }
import ./game { Game }
import ./helpers { every_move }
import ./hint { Hint, hint_for }
import ./levels { levels }
import ./moves { Move, try_move }
import ./random_beaches { random_beach }
import ./rolling { settled }
import ./solver { shortest_rescue }

// Like logs can swap places, and it's still the same position.
fn key_of(beach: Beach) -> List<Int> {
  beach.boats.map(boat => Int(boat.stern))
    + beach.rollers.map(log => 100 * Int(log.row) + 10 * Int(log.lane) + log.span).sorted()
}

// `route` is a shortest way there from the start. `moves_to_win` is none if there's no way on.
data Position { beach: Beach, route: List<Move>, next: Set<Int> = Set(), moves_to_win: Int? = none }
data Atlas { positions: List<Position>, numbers: Map<List<Int>, Int> }

// It's none if there are more than `most` positions.
fn atlas_from(start: Beach, most: Int) -> Atlas? {
  var positions: List<Position> = [Position { beach: start, route: [] }]
  var numbers = Map.of([start], beach => (key_of(beach), 0)), at = 0
  while at < positions.size {
    if positions.size > most { return none }
    beach = copy positions[at].beach
    if beach.boats.all(boat => boat.stern >= 8) {
      positions[at].moves_to_win = 0
    } else {
      for move in every_move(beach) {
        after = (try_move(beach, move) catch _ { continue }).after
        number: Int = numbers.get_or_insert(key_of(after), positions.size)
        if number == positions.size {
          positions.push(Position { beach: after, route: positions[at].route + [move] })
        }

        positions[at].next.add(number)
      }
    }

    at += 1
  }

  count_back_from_wins(edit positions)
  Atlas { positions, numbers }
}

fn count_back_from_wins(edit positions: List<Position>) {
  var count = 0
  while positions.any(it => it.moves_to_win == count) {
    for at in 0..positions.size {
      if positions[at].moves_to_win is not none { continue }
      for next in copy positions[at].next {
        if positions[next].moves_to_win == count { positions[at].moves_to_win = count + 1 }
      }
    }

    count += 1
  }
}

fn Atlas.moves_to_win(self, beach: Beach) -> Int? {
  @positions[@numbers.get(key_of(beach)) else panic("it isn't in the atlas")].moves_to_win
}

fn Atlas.can_win(self, game: Game) -> Bool {
  (@moves_to_win(game.beach) else return false) <= game.limit - game.moves.size
}

// The game at its start, and after each of these moves that's made before it ends.
fn stages(start: Beach, limit: Size, moves: [Move]) -> List<Game> {
  var game = Game(start, limit)
  var games: List<Game> = [game]
  for move in moves {
    _ = game.play(move) catch _ { break }
    games.push(game)
  }

  games
}

fn Atlas.expect_right_hint(self, games: [Game]) {
  game = games[games.size - 1]
  hint = hint_for(game)
  if @moves_to_win(game.beach) == 0 {
    expect hint is none
  } else if @can_win(game) {
    some(:make(move)) = hint else panic("a win was missed after {game.moves.size} moves")
    expect @moves_to_win(try_move(game.beach, move).after).map(left => left + 1)
      == @moves_to_win(game.beach)
  } else {
    expect hint
      == games.reversed().find_where(it => @can_win(it)).map(count => Hint.take_back(count))
  }
}

// The solver's answer has to change at exactly the right limit.
fn expect_right_rescue(position: Position) {
  expect shortest_rescue(position.beach, 99).map(moves => Int(moves.size)) == position.moves_to_win
  if position.moves_to_win is some(count) {
    expect shortest_rescue(position.beach, count) is not none
    expect shortest_rescue(position.beach, count - 1) is none
  }
}

// A game that keeps to the hints for a while, and then strays, perhaps going round in circles.
fn wandering(start: Beach, best: [Move], length: Int, seed: Int) -> List<Move> {
  var rng = random.new(seed)
  var beach = start, moves = List<Move>()
  stray_from = rng.below(best.size + 1)
  for at in 0..length {
    var choices = every_move(beach)
    rng.shuffle(edit choices)
    for move in if at < stray_from { [best[at]] } else { choices } {
      beach = (try_move(beach, move) catch _ { continue }).after
      moves.push(move)
      break
    }
  }

  moves
}

const most_positions_tried = 60

test "hints agree with a plain search, all over every beach" {
  set_time_limit(240s)
  level = levels[each(0..levels.size)]
  start = level.beach()
  atlas = atlas_from(start, 20_000) else panic("the beach has too many positions")
  for at in 0..atlas.positions.size by atlas.positions.size.ceil_div(most_positions_tried) {
    expect_right_rescue(atlas.positions[at])
    atlas.expect_right_hint(stages(start, level.limit(), atlas.positions[at].route))
  }

  best = shortest_rescue(start, level.par) else panic("it can't be won")
  for seed in 0..4 {
    games = stages(start, level.limit(), wandering(start, best, level.limit(), seed))
    for count in 1..=games.size { atlas.expect_right_hint(games[..count]) }
  }
}

test "hints agree with a plain search on small random beaches, whatever the limit" {
  set_time_limit(240s)
  var winnable = 0
  for seed in 0..400 {
    start = settled(random_beach(seed))
    atlas = atlas_from(start, 60) else continue
    if (atlas.moves_to_win(start) else 0) > 0 { winnable += 1 }
    for at, position in atlas.positions {
      expect_right_rescue(position)
      atlas.expect_right_hint(stages(start, position.route.size + at % 5, position.route))
    }
  }

  expect winnable >= 10
}
