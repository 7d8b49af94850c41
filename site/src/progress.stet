// What the browser keeps between visits. Levels go by `saved_name`, so that they can be renamed or
// put in a new order.
import json { Json }
import storage
import ./challenge { Challenge, SpareMoves }
import ./levels { Level, levels }
import ./moves { Move }
import ./rating { Rated }
import ./shelf { Kept, Name, Shelf }

// The fewest moves in which each level has been won.
data Scores { best: Map<Text, Int> = Map() }
Scores is Json

fn Scores.record(edit self, name: Str, moves: Int) {
  claim @best.get(name) == min(moves, (old @best).get(name) else moves)
  claim every other: Text {
    if other != name { @best.get(other) == (old @best).get(other) }
  }

  // No score is lost, or replaced by a worse one.
  claim every level, was in old @best { @best.get(level) is some(now) and now <= was }

  @best[name] = min(moves, @best.get(name) else moves)
}

fn Scores.forget(edit self, name: Str) {
  claim @best.get(name) is none
  claim every other: Text {
    if other != name { @best.get(other) == (old @best).get(other) }
  }

  _ = @best.swap_remove(name)
}

// Only the moves are kept, and they're played again, so a saved game can't break the rules.
// `level` and `moves` are the game that was played last, and `set_aside` has other levels' games.
pub data Attempt {
  level: Text = "",
  moves: List<Move> = [],
  set_aside: Map<Text, List<Move>> = Map(),
}

Attempt is Json

fn Attempt.moves_on(self, name: Str) -> List<Move> {
  if name == @level { @moves } else { @set_aside.get(name) else [] }
}

fn Attempt.record(edit self, name: Str, moves: [Move]) {
  claim @level == name and @moves == moves and @moves_on(name) == moves

  // Playing on one beach never costs anyone their game on another.
  claim every other: Text {
    if other != name { @moves_on(other) == (old self).moves_on(other) }
  }

  if @moves.is_empty() { _ = @set_aside.swap_remove(@level) } else { @set_aside[@level] = @moves }
  _ = @set_aside.swap_remove(name)
  @level = name
  @moves = moves.list()
}

fn Attempt.forget(edit self, name: Str) {
  claim @moves_on(name).is_empty()
  claim every other: Text {
    if other != name { @moves_on(other) == (old self).moves_on(other) }
  }

  if name == @level { @moves.clear() } else { _ = @set_aside.swap_remove(name) }
}

live scores = storage.slot("scores", Scores {})
live attempt = storage.slot("attempt", Attempt {})
live saved_shelf = storage.slot("beaches", Shelf {})

pub live total_stars = levels.sum(level => stars(level))
pub live own_beaches = @saved_shelf.value.beaches
pub live are_beaches_saved = not @saved_shelf.has_failed

pub fn best(level: Level) -> Int? { @scores.value.best.get(level.saved_name()) }

pub fn stars(level: Level) -> Int { level.stars_for(best(level) else return 0) }

pub fn record_win(level: Level, moves: Int) {
  name = level.saved_name()
  @scores.change(it => it.record(name, moves))
}

pub fn last_attempt() -> Attempt { @attempt.value }

pub fn saved_moves(level: Level) -> List<Move> { @attempt.value.moves_on(level.saved_name()) }

pub fn save_attempt(level: Level, moves: [Move]) {
  name = level.saved_name()
  @attempt.change(it => it.record(name, moves))
}

pub fn find_own(challenge: Challenge) -> Kept? { @saved_shelf.value.find(challenge) }

pub fn level_for(rated: Rated, spare_moves: SpareMoves) -> Level? {
  @saved_shelf.value.level_for(rated, spare_moves)
}

pub fn keep(name: Name, rated: Rated, spare_moves: SpareMoves) {
  @saved_shelf.change(it => it.keep(name, rated, spare_moves))
}

pub fn delete(challenge: Challenge) {
  name = challenge.saved_name()
  @saved_shelf.change(it => it.remove(challenge))
  @scores.change(it => it.forget(name))
  @attempt.change(it => it.forget(name))
}
