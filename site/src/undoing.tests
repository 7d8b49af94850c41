import test_tabs { css, open_tab }
import ./page_helpers { log_rows, moves_left, open_page, press, status, sterns, waste_moves }

with test_tabs

test "undo and redo go back and forth, and a new move ends the redoing" {
  tab = open_tab("/")
  expect tab.is_disabled("Undo") and tab.is_disabled("Restart")
  for _ in 0..2 { press(tab, "Haul Puffin") }
  press(tab, "Undo")
  expect sterns(tab) == [3.0] and log_rows(tab) == [3.0, 5.0, 6.0]
  expect moves_left(tab) == "8 moves left"
  press(tab, "Redo")
  expect sterns(tab) == [5.0] and log_rows(tab) == [0.0, 6.0, 7.0]
  press(tab, "Undo")
  press(tab, "Haul Puffin")
  expect tab.is_disabled("Redo")
}

test "a restart can be undone" {
  tab = open_tab("/")
  for _ in 0..2 { press(tab, "Haul Puffin") }
  press(tab, "Restart")
  expect sterns(tab) == [1.0] and moves_left(tab) == "9 moves left"
  press(tab, "Undo")
  expect sterns(tab) == [5.0] and moves_left(tab) == "7 moves left"
}

test "an undo in the middle of a haul, or with a log in hand, leaves nothing half done" {
  tab = open_tab("/")
  tab.click("Haul Puffin")
  press(tab, "Undo")
  expect sterns(tab) == [1.0] and log_rows(tab) == [2.0, 4.0, 5.0]
  for _ in 0..2 { press(tab, "Haul Puffin") }
  tab.click(css(".handle"))
  press(tab, "Undo")
  expect tab.count(css(".lifted")) == 0 and log_rows(tab) == [3.0, 5.0, 6.0]
}

test "trying again after a loss can be undone and redone" {
  set_time_limit(120s)
  tab = open_page()
  waste_moves(tab, 9)
  press(tab, "Try again")
  expect moves_left(tab) == "9 moves left"
  press(tab, "Undo")
  expect tab.is_visible("The storm is here") and status(tab) == "You think better of it."
  press(tab, "Redo")
  expect moves_left(tab) == "9 moves left" and status(tab) == "You were right the first time."
}
