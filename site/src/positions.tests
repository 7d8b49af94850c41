// Finds the positions that a player can get into, and opens the page on them.
import json
import test_tabs { BrowserTab }
import ./game { Game }
import ./levels { Level }
import ./moves { layout_of }
import ./page_helpers { moves_left }
import ./solver { possible_steps }

// A shortest game to each position that can be reached on this beach.
pub fn reachable_games(level: Level) -> List<Game> {
  var games: List<Game> = [Game(level.beach(), level.limit())]
  var seen = Set.of([layout_of(level.beach())]), at = 0
  while at < games.size {
    for step in possible_steps(games[at].beach) {
      if seen.has(layout_of(step.after)) { continue }
      var next = games[at]
      _ = next.play(step.move) catch _ { break }
      seen.add(layout_of(step.after))
      games.push(next)
    }

    at += 1
  }

  games
}

// At most `count` of the games that aren't over, evenly spaced.
pub fn spread_of(games: [Game], count: Int) -> List<Game> {
  open = games.filter(game => game.outcome() == :playing)
  size = min(count, open.size)
  List.filled_by(size, i => open[i * open.size / size])
}

pub fn open_game(tab: BrowserTab, level: Level, game: Game) {
  tab.store(:local, "game/{level.saved_name()}", json.encode(game.moves))
  tab.store(:local, "last", json.encode(level.saved_name()))
  tab.reload()
  expect moves_left(tab).starts_with("{game.moves_left()} move")
}
