// What the browser keeps between visits, as it's saved today. Where there's nothing for a beach,
// earlier_saves.stet may have something. Beaches go by `saved_name`, so that they can be renamed or
// put in a new order.
import storage
import ./challenge { Challenge }
import ./earlier_saves
import ./keyed { per_beach }
import ./levels { Level, levels }
import ./moves { Move }
import ./rating { RatedChallenge }
import ./shelf { Kept, Name, Shelved, place_for }

live best_scores = per_beach<Int>("score/")
live kept_beaches = per_beach<Shelved>("beach/")

// Only the moves are kept, and they're played again, so a saved game can't break the rules.
live games = per_beach<List<Move>>("game/")

// A finished game that gave way to a fresh one when its beach was opened. Noting it here, and not
// erasing it, spares any game that another tab saves at that moment.
live games_put_away = per_beach<List<Move>>("put-away/")

// Losing this costs nobody any work, so it needs no notice.
live last_opened = storage.slot("last", "", shows_notice: false)

live scores = earlier_saves.scores.along_with(@best_scores.all)
live shelf = earlier_saves.shelf.along_with(@kept_beaches.all)

pub live total_stars = levels.sum(level => stars(level))
pub live own_beaches = @shelf.beaches
pub live are_beaches_saved = @kept_beaches.is_saved

// The saved name of the beach that a reload returns to.
pub live last_played = @last_opened.found else earlier_saves.last_played

pub fn best(level: Level) -> Int? { @scores.best.get(level.saved_name()) }

pub fn stars(level: Level) -> Int { level.stars_for(best(level) else return 0) }

pub fn record_win(level: Level, moves: Int) {
  claim before keyed.per_beach.set(name, _) { name == level.saved_name() }

  @best_scores.read_again()
  var next = copy @scores
  next.record(level.saved_name(), moves)
  @best_scores.set(level.saved_name(), next.best.get(level.saved_name()))
}

pub fn saved_moves(level: Level) -> List<Move> {
  name = level.saved_name()
  moves = @games.all.get(name) else earlier_saves.moves_on(name)
  if @games_put_away.all.get(name) == moves { [] } else { moves }
}

// A tab may not have heard of another's latest move yet.
pub fn read_games_again() {
  @games.read_again()
  @games_put_away.read_again()
}

pub fn put_away(level: Level) {
  claim before keyed.per_beach.set(name, _) { name == level.saved_name() }

  @games_put_away.set(level.saved_name(), saved_moves(level))
}

pub fn save_game(level: Level, moves: [Move]) {
  claim keyed.per_beach.set<List<Move>>(level.saved_name(), some(moves)) called

  // Playing on one beach never costs anyone their game on another.
  claim before keyed.per_beach.set(name, _) { name == level.saved_name() }

  @games.set(level.saved_name(), moves.list())
  @games_put_away.set(level.saved_name(), none)
  return_to(level)
}

pub fn return_to(level: Level) { @last_opened.set(level.saved_name()) }

pub fn find_own(challenge: Challenge) -> Kept? { @shelf.find(challenge) }

pub fn level_for(rated: RatedChallenge) -> Level? { @shelf.level_for(rated) }

pub fn keep(name: Name, rated: RatedChallenge) {
  claim before keyed.per_beach.set(saved_name, _) { saved_name == rated.challenge.saved_name() }

  challenge = rated.challenge
  @kept_beaches.read_again()
  var next = copy @shelf
  next.keep(name, rated)
  kept = next.find(challenge) else panic("a beach that's been kept is on the shelf")

  // Writing it back unchanged could undo another tab's renaming or deleting of it.
  if kept == find_own(challenge) and @are_beaches_saved { return }
  place = place_for(challenge, @kept_beaches.all)
  @kept_beaches.set(challenge.saved_name(), Shelved { kept, place })
}

// Its score and its game go with it, whichever version saved them.
pub fn delete(challenge: Challenge) {
  earlier_saves.remove(challenge)
  remove_todays_saves(challenge.saved_name())
}

// This is apart from `delete` since the page may run other code while an earlier text is changed,
// which the claim couldn't answer for.
fn remove_todays_saves(name: Str) {
  claim before keyed.per_beach.set(removed, _) { removed == name }

  @kept_beaches.set(name, none)
  @best_scores.set(name, none)
  @games.set(name, none)
  @games_put_away.set(name, none)
}
