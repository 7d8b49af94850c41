import random
import test_tabs { css, open_tab, role, wait }
import ./list_helpers { choose_beach }
import ./page_helpers { come_to_winning_haul, hold, moves_left, open_page, status }
import ./reading_back { expect_counted, expect_drawn, saved_game }

with test_tabs

test "the keys haul, undo, redo, restart and hint" {
  tab = open_tab("/")
  choose_beach(tab, 3)
  tab.press("1")
  expect status(tab) == "Puffin rolls up the beach." and moves_left(tab) == "11 moves left"
  tab.press("3")
  tab.press("z")
  expect moves_left(tab) == "12 moves left"
  tab.press("y")
  expect moves_left(tab) == "11 moves left"
  tab.press("r")
  expect moves_left(tab) == "12 moves left"
  tab.press("2")
  expect status(tab) == "Selkie would tip, with no log under her front half."
  tab.press("h")
  expect status(tab) == "Haul Puffin."
}

test "escape puts a log back, and leaves the focus on it" {
  tab = open_tab("/")
  tab.press_in(css(".handle"), "enter")
  expect tab.count(css(".lifted")) == 1
  tab.press("escape")
  expect tab.count(css(".lifted")) == 0 and tab.is_focused(css(".handle"))
}

test "help opens with its four pictures, and keeps the keys from the game behind it" {
  tab = open_tab("/")
  tab.press("?")
  expect tab.is_visible(role(:dialog, "How to play")) and tab.count(css(".rules svg")) == 4
  tab.press("1")
  tab.press("escape")
  expect tab.count(css("dialog")) == 0 and moves_left(tab) == "9 moves left"
}

test "random presses never break the page, or set it at odds with the saved game" {
  set_time_limit(240s)
  tab = open_page(has_sound: true)
  choose_beach(tab, 8)
  var most_moves = 0
  for _ in 0..12 {
    tab.run_random_steps(10)
    wait(3s)
    expect tab.count(css(".plan")) == 1
    if tab.count(css(".draft")) == 1 {
      tab.press("escape")
      tab.click("Back to the game")
    }

    played = saved_game(tab)
    expect_counted(tab, played)
    expect_drawn(tab, played)
    most_moves = max(most_moves, played.moves.size)
  }

  expect most_moves > 0
}

test "holding Enter on a log only picks it up" {
  tab = open_tab("/")
  tab.focus(css(".handle"))
  hold(tab, "enter", 12)
  expect moves_left(tab) == "9 moves left" and tab.count(css(".lifted")) == 1
}

test "the Enter that wins a beach doesn't go on to the next, however long it's held" {
  tab = open_tab("/")
  come_to_winning_haul(tab)
  tab.focus("Haul Puffin")
  tab.key_down("enter")
  wait(3s)
  expect tab.is_focused("Next beach")
  tab.key_repeat("enter")
  expect tab.is_visible("High and dry")
}

test "holding Z or Y goes on undoing or redoing" {
  tab = open_tab("/")
  for _ in 0..2 { tab.press("1") }
  hold(tab, "z", 1)
  expect moves_left(tab) == "9 moves left"
  hold(tab, "y", 1)
  expect moves_left(tab) == "7 moves left"
}

test "on anything on the beach, holding any other key does just what one press does" {
  set_time_limit(120s)
  number = each(1, 4, 6, 11)
  (pressed, held) = (open_page(), open_page(browser: "other"))
  for tab in [pressed, held] { choose_beach(tab, number) }
  var rng = random.new(number)
  keys: List<Text> = ["enter", "enter", "space", "space", "1", "2", "3", "h", "r", "escape"]
  for _ in 0..40 {
    nth = 1 + rng.below(pressed.count(css(".plan [role=button]")))
    control = css(".plan [role=button]:nth-child({nth} of [role=button])")
    key = keys[rng.below(keys.size)]
    pressed.press_in(control, key)
    held.focus(control)
    hold(held, key, rng.between(1, 3))
    expect held.screen() == pressed.screen() and saved_game(held) == saved_game(pressed)
  }
}
