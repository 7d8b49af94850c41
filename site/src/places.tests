// Lifts every log at a spread of positions, and compares what's offered with the slow model.
import test_tabs { BrowserTab, css, open_tab }
import ./beach { Beach }
import ./carry { is_pinned }
import ./helpers { every_move }
import ./levels { levels }
import ./model { model_of }
import ./page_helpers { status }
import ./aim { destinations }
import ./positions { open_game, reachable_games, spread_of }

with test_tabs

fn liftable_logs(beach: Beach) -> List<Int> {
  List
    .filled_by(beach.rollers.size, log => log)
    .filter(log => not is_pinned(beach, beach.rollers[log]))
}

fn can_be_carried(beach: Beach, log: Int) -> Bool {
  model = model_of(beach)
  every_move(beach)
    .any(move => move is :carry(it, _, _) and it == log and model.after(move) is not none)
}

test "the page asks for a log to be laid down exactly when it can be" {
  set_time_limit(120s)
  level = levels[each(2, 3, 7, 8)]
  tab = open_tab("/")
  games = reachable_games(level)
  with_a_stuck_log = games.filter(game => {
    liftable_logs(game.beach).any(log => destinations(game.beach, log).is_empty())
  })

  expect not spread_of(with_a_stuck_log, 3).is_empty()
  for game in spread_of(with_a_stuck_log, 3) + spread_of(games, 3) {
    open_game(tab, level, game)
    for log in liftable_logs(game.beach) {
      tab.press_in(css("#log-{log}"), "enter")
      can_be_laid = can_be_carried(game.beach, log)
      expect (tab.count(css(".destination")) > 0) == can_be_laid
      expect status(tab).starts_with("Lay the log") == can_be_laid
    }
  }
}
