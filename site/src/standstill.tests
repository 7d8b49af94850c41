import test_tabs { BrowserTab, css, open_tab }
import ./game { Game }
import ./helpers { every_move }
import ./levels { Level, levels }
import ./list_helpers { choose_beach }
import ./page_helpers {
  advice, carry, carry_the_log, moves_left, open_page, press, status, win_first_beach,
}
import ./positions { open_game, reachable_games }

with test_tabs

const sentence = "Nothing can be moved. Take back a move, or restart."

fn stall_on_beach_7() -> BrowserTab {
  tab = open_page()
  choose_beach(tab, 7)
  press(tab, "Haul Puffin")
  carry(tab, "lane 2, row 1", "lane 1, row 9")
  press(tab, "Haul Puffin")
  tab
}

test "the page says when nothing can be moved, and the status and hints work as ever" {
  set_time_limit(120s)
  tab = stall_on_beach_7()
  expect moves_left(tab) == "9 moves left" and advice(tab) == sentence
  press(tab, "Haul Puffin")
  expect status(tab) == "Selkie would tip, with no log under her front half."
  expect advice(tab) == sentence
  press(tab, "Hint")
  expect status(tab) == "It can't be done from here in time. Take back 3 moves."
  expect advice(tab) == sentence
}

test "the sentence follows a reload, an undo, a redo and a restart, and is spoken" {
  set_time_limit(120s)
  usual = "A log that goes under too early is a log that you can't have later."
  tab = stall_on_beach_7()
  tab.reload()
  expect advice(tab) == sentence
  press(tab, "Undo")
  expect advice(tab) == usual and tab.count(css(".words [aria-live=polite]:empty")) == 1
  press(tab, "Redo")
  expect advice(tab) == sentence and tab.texts(css(".words [aria-live=polite]")) == [sentence]
  press(tab, "Restart")
  expect advice(tab) == usual
  press(tab, "Undo")
  expect advice(tab) == sentence
}

test "logs that can be lifted, but only put back as they were, are a standstill too" {
  set_time_limit(120s)
  tab = open_page()
  choose_beach(tab, 9)
  press(tab, "Haul Puffin")
  carry(tab, "lane 2, row 8", "lane 1, row 11")
  for boat in ["Puffin", "Puffin", "Selkie"] { press(tab, "Haul {boat}") }
  carry(tab, "lanes 1 to 2, row 1", "lanes 1 to 2, row 15")
  press(tab, "Haul Puffin")
  carry(tab, "lanes 1 to 2, row 16", "lanes 1 to 2, row 1")
  carry(tab, "lane 1, row 8", "lane 2, row 8")
  press(tab, "Haul Selkie")
  carry(tab, "lane 1, row 14", "lane 2, row 10")
  expect advice(tab) == levels[8].advice
  press(tab, "Haul Selkie")
  expect moves_left(tab) == "2 moves left" and advice(tab) == sentence
  tab.press_in("Pick up the log in lanes 1 to 2, row 1", "enter")
  expect tab.count(css(".lifted")) == 1 and tab.count(css(".destination")) == 0
  expect advice(tab) == sentence
}

test "a game that's won or lost isn't called a standstill" {
  set_time_limit(120s)
  tab = open_page()
  choose_beach(tab, 1)
  win_first_beach(tab)
  expect tab.is_visible("High and dry") and advice(tab) == levels[0].advice
  press(tab, "Play it again")
  for _ in 0..9 { carry_the_log(tab) }
  expect moves_left(tab) == "0 moves left" and advice(tab) == levels[0].advice
}

test "the sentence fits every size of window" {
  set_time_limit(120s)
  tab = stall_on_beach_7()
  for (width, height) in [(1280, 800), (720, 900), (390, 800), (320, 568), (740, 360), (568, 320)] {
    tab.resize(width, height)
    box = tab.bounding_box(css(".advice", text: sentence))
    expect box.x >= 0.0 and box.x + box.width <= F64(width)
    expect box.height >= 12.0 and box.y + box.height <= F64(height)
  }
}

fn refuses_every_move(game: Game) -> Bool {
  var tried = game
  for move in every_move(game.beach) {
    _ = tried.play(move) catch _ { continue }
    return false
  }

  true
}

fn advice_on_opening(tab: BrowserTab, level: Level, game: Game) -> Text {
  open_game(tab, level, game)
  advice(tab)
}

test "every standstill on every beach is told of, and a spread of other positions isn't" {
  set_time_limit(120s)
  level = levels[each(0..levels.size)]
  tab = open_tab("/")
  games = reachable_games(level)
  for at, game in games {
    if game.outcome() == :playing and refuses_every_move(game) {
      expect advice_on_opening(tab, level, game) == sentence
      expect advice_on_opening(tab, level, game.rewound_to(game.moves.size - 1)) == level.advice
    } else if at % games.size.ceil_div(4) == 0 {
      expect advice_on_opening(tab, level, game) == level.advice
    }
  }
}
