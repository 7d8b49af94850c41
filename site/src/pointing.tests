import test_tabs { BrowserTab, css, open_tab }
import ./beach { Beach }
import ./carry { is_pinned }
import ./levels { levels }
import ./positions { open_game, reachable_games, spread_of }

with test_tabs

// `along` and `across` are measured from the middle of the square.
fn point_in(tab: BrowserTab, beach: Beach, lane: Int, row: Int, along: F64, across: F64) {
  y = 228.0 + 52.0 * F64(2 * lane + 1 - beach.lanes)
  tab.point_at(css(".plan"), 178.0 + 56.0 * F64(row) + along, y + across)
}

// An outline reaches 17 to each side of its log, and a hull 31 to each side of its keel.
fn expect_right_targets(tab: BrowserTab, beach: Beach) {
  for b, boat in beach.boats {
    for row in boat.stern..boat.bow() {
      for along in [-20.0, 20.0] {
        point_in(tab, beach, boat.lane, row, along, 0.0)
        expect tab.count(css(".boat.paint-{b}:hover")) == 1
      }
    }
  }

  for r, log in beach.rollers {
    if is_pinned(beach, log) { continue }
    for (along, across) in [(-15.0, 0.0), (15.0, 0.0), (-25.0, -42.0), (25.0, 42.0)] {
      point_in(tab, beach, log.lane + log.span - 1, log.row, along, across)
      expect tab.count(css("#log-{r}:hover")) == 1
    }

    if not beach.is_loaded(log) {
      point_in(tab, beach, log.lane, log.row, 25.0, 0.0)
      expect tab.count(css("#log-{r}:hover")) == 1
    }
  }
}

test "a hull takes every press that's outside a log's outline, and the log has the rest" {
  set_time_limit(120s)
  level = levels[each(2, 3, 5, 6, 7, 8)]
  tab = open_tab("/")
  games = reachable_games(level).filter(game => {
    game.beach.rollers.any(log => game.beach.is_loaded(log) and not is_pinned(game.beach, log))
  })

  tried = spread_of(games, 2)
  expect tried.size == 2
  for game in tried {
    open_game(tab, level, game)
    expect_right_targets(tab, game.beach)
  }
}
