// What the browser keeps between visits. Levels go by `saved_name`, so that they can be renamed or
// put in a new order.
import json { Json }
import storage
import ./challenge { Challenge, SpareMoves }
import ./keyed { per_beach }
import ./levels { Level, levels }
import ./moves { Move }
import ./rating { Rated }
import ./shelf { Kept, Name, Shelf, Shelved, place_for }

// The fewest moves in which each level has been won.
data Scores { best: Map<Text, Int> = Map() }
Scores is Json

fn Scores.record(edit self, name: Str, moves: Int) {
  claim @best.get(name) == min(moves, (old @best).get(name) else moves)
  claim every other: Text {
    if other != name { @best.get(other) == (old @best).get(other) }
  }

  // No score is lost, or replaced by a worse one.
  claim every level, was in old @best { @best.get(level) is some(now) and now <= was }

  @best[name] = min(moves, @best.get(name) else moves)
}

fn Scores.along_with(self, wins: Map<Text, Int>) -> Scores {
  var merged = self
  for name, moves in wins { merged.record(name, moves) }
  merged
}

fn Scores.forget(edit self, name: Str) {
  claim @best.get(name) is none
  claim every other: Text {
    if other != name { @best.get(other) == (old @best).get(other) }
  }

  _ = @best.swap_remove(name)
}

// How earlier versions saved games. `level` and `moves` are the game that was played last, and
// `set_aside` has other levels' games.
pub data Attempt {
  level: Text = "",
  moves: List<Move> = [],
  set_aside: Map<Text, List<Move>> = Map(),
}

Attempt is Json

fn Attempt.moves_on(self, name: Str) -> List<Move> {
  if name == @level { @moves } else { @set_aside.get(name) else [] }
}

fn Attempt.forget(edit self, name: Str) {
  claim @moves_on(name).is_empty()
  claim every other: Text {
    if other != name { @moves_on(other) == (old self).moves_on(other) }
  }

  if name == @level { @moves.clear() } else { _ = @set_aside.swap_remove(name) }
}

live best_scores = per_beach<Int>("score/")
live kept_beaches = per_beach<Shelved>("beach/")

// Only the moves are kept, and they're played again, so a saved game can't break the rules.
live games = per_beach<List<Move>>("game/")

// A finished game that gave way to a fresh one when its beach was opened. Noting it here, and not
// erasing it, spares any game that another tab saves at that moment.
live games_put_away = per_beach<List<Move>>("put-away/")

// Losing this costs nobody any work, so it needs no notice.
live last_opened = storage.slot("last", "", shows_notice: false)

// Earlier versions kept everything in these. They're read where they lie, since one tab that copied
// them could write over another's newer work, and only a deletion changes them.
live earlier_scores = storage.slot("scores", Scores {})
live earlier_games = storage.slot("attempt", Attempt {})
live earlier_shelf = storage.slot("beaches", Shelf {})

live scores = @earlier_scores.value.along_with(@best_scores.all)
live shelf = @earlier_shelf.value.along_with(@kept_beaches.all)

pub live total_stars = levels.sum(level => stars(level))
pub live own_beaches = @shelf.beaches
pub live are_beaches_saved = @kept_beaches.is_saved

// The saved name of the beach that a reload returns to.
pub live last_played = @last_opened.found else @earlier_games.value.level

pub fn best(level: Level) -> Int? { @scores.best.get(level.saved_name()) }

pub fn stars(level: Level) -> Int { level.stars_for(best(level) else return 0) }

pub fn record_win(level: Level, moves: Int) {
  claim before keyed.per_beach.set(name, _) { name == level.saved_name() }

  @best_scores.read_again()
  var next = copy @scores
  next.record(level.saved_name(), moves)
  @best_scores.set(level.saved_name(), next.best.get(level.saved_name()))
}

pub fn saved_moves(level: Level) -> List<Move> {
  name = level.saved_name()
  moves = @games.all.get(name) else @earlier_games.value.moves_on(name)
  if @games_put_away.all.get(name) == moves { [] } else { moves }
}

// A tab may not have heard of another's latest move yet.
pub fn read_games_again() {
  @games.read_again()
  @games_put_away.read_again()
}

pub fn put_away(level: Level) {
  claim before keyed.per_beach.set(name, _) { name == level.saved_name() }

  @games_put_away.set(level.saved_name(), saved_moves(level))
}

pub fn save_attempt(level: Level, moves: [Move]) {
  claim keyed.per_beach.set<List<Move>>(level.saved_name(), some(moves)) called

  // Playing on one beach never costs anyone their game on another.
  claim before keyed.per_beach.set(name, _) { name == level.saved_name() }

  @games.set(level.saved_name(), moves.list())
  @games_put_away.set(level.saved_name(), none)
  return_to(level)
}

pub fn return_to(level: Level) { @last_opened.set(level.saved_name()) }

pub fn find_own(challenge: Challenge) -> Kept? { @shelf.find(challenge) }

pub fn level_for(rated: Rated, spare_moves: SpareMoves) -> Level? {
  @shelf.level_for(rated, spare_moves)
}

pub fn keep(name: Name, rated: Rated, spare_moves: SpareMoves) {
  claim before keyed.per_beach.set(saved_name, _) {
    saved_name == Challenge { design: rated.design, spare_moves }.saved_name()
  }

  challenge = Challenge { design: rated.design, spare_moves }
  @kept_beaches.read_again()
  var next = copy @shelf
  next.keep(name, rated, spare_moves)
  kept = next.find(challenge) else panic("a beach that's been kept is on the shelf")

  // Writing it back unchanged could undo another tab's renaming or deleting of it.
  if kept == find_own(challenge) and @are_beaches_saved { return }
  place = place_for(challenge, @kept_beaches.all)
  @kept_beaches.set(challenge.saved_name(), Shelved { kept, place })
}

pub fn delete(challenge: Challenge) {
  name = challenge.saved_name()
  @earlier_shelf.change(it => it.remove(challenge))
  @earlier_scores.change(it => it.forget(name))
  @earlier_games.change(it => it.forget(name))
  forget(name)
}

fn forget(name: Str) {
  claim before keyed.per_beach.set(removed, _) { removed == name }

  @kept_beaches.set(name, none)
  @best_scores.set(name, none)
  @games.set(name, none)
  @games_put_away.set(name, none)
}
