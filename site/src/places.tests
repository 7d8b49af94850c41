// Lifts every log at a spread of positions, and compares what's offered with the slow model.
import test_tabs { css, open_tab }
import ./aim { carry_to, destinations }
import ./beach { Beach }
import ./carry { is_pinned }
import ./forecast { landing }
import ./helpers { every_move }
import ./levels { levels }
import ./model { model_of }
import ./page_helpers { position, status }
import ./positions { open_game, reachable_games, spread_of }

with test_tabs

fn liftable_logs(beach: Beach) -> List<Int> {
  List
    .filled_by(beach.rollers.size, log => log)
    .filter(log => not is_pinned(beach, beach.rollers[log]))
}

fn can_be_carried(beach: Beach, log: Int) -> Bool {
  model = model_of(beach)
  every_move(beach)
    .any(move => move is :carry(it, _, _) and it == log and model.after(move) is not none)
}

test "the page asks for a log to be laid down exactly when it can be" {
  set_time_limit(120s)
  level = levels[each(2, 3, 7, 8)]
  tab = open_tab("/")
  games = reachable_games(level)
  with_a_stuck_log = games.filter(game => {
    liftable_logs(game.beach).any(log => destinations(game.beach, log).is_empty())
  })

  expect not spread_of(with_a_stuck_log, 3).is_empty()
  for game in spread_of(with_a_stuck_log, 3) + spread_of(games, 3) {
    open_game(tab, level, game)
    for log in liftable_logs(game.beach) {
      tab.press_in(css("#log-{log}"), "enter")
      can_be_laid = can_be_carried(game.beach, log)
      expect (tab.count(css(".destination")) > 0) == can_be_laid
      expect status(tab).starts_with("Lay the log") == can_be_laid
    }
  }
}

fn has_a_pile_to_upset(beach: Beach) -> Bool {
  liftable_logs(beach).any(log => {
    destinations(beach, log).any(place => landing(beach, carry_to(log, place), log) != place)
  })
}

test "a marked place shows where the log would end up, as soon as it has the focus" {
  set_time_limit(120s)
  level = levels[each(2, 5, 6, 8)]
  tab = open_tab("/")
  var rolled_on = 0
  games = reachable_games(level)
  for game in spread_of(games.filter(it => has_a_pile_to_upset(it.beach)), 3)
      + spread_of(games, 3) {
    open_game(tab, level, game)
    beach = game.beach
    for log in liftable_logs(beach) {
      tab.press_in(css("#log-{log}"), "enter")
      for at, place in destinations(beach, log) {
        after = model_of(beach).after(carry_to(log, place)) else panic("it can't be laid there")
        row = after.pieces[beach.boats.size + log].lowest_row()
        if row != place.row { rolled_on += 1 }
        tab.focus(css("#place-{at}"))
        expect position(tab, "ghost-log", 1, within: ".landing")
          == (178.0 + 56.0 * F64(row), position(tab, "destination", at + 1).1)
      }
    }
  }

  expect rolled_on > 0
}
