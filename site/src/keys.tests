import test_tabs { css, open_tab, role }
import ./list_helpers { choose_beach }
import ./page_helpers { moves_left, status }

with test_tabs

test "the keys haul, undo, redo, restart and hint" {
  tab = open_tab("/")
  choose_beach(tab, 3)
  tab.press("1")
  expect status(tab) == "Puffin rolls up the beach." and moves_left(tab) == "11 moves left"
  tab.press("3")
  tab.press("z")
  expect moves_left(tab) == "12 moves left"
  tab.press("y")
  expect moves_left(tab) == "11 moves left"
  tab.press("r")
  expect moves_left(tab) == "12 moves left"
  tab.press("2")
  expect status(tab) == "Selkie would tip, with no log under her front half."
  tab.press("h")
  expect status(tab) == "Haul Puffin."
}

test "escape puts a log back, and leaves the focus on it" {
  tab = open_tab("/")
  tab.press_in(css(".handle"), "enter")
  expect tab.count(css(".lifted")) == 1
  tab.press("escape")
  expect tab.count(css(".lifted")) == 0 and tab.is_focused(css(".handle"))
}

test "help opens with its four pictures, and keeps the keys from the game behind it" {
  tab = open_tab("/")
  tab.press("?")
  expect tab.is_visible(role(:dialog, "How to play")) and tab.count(css(".rules svg")) == 4
  tab.press("1")
  tab.press("escape")
  expect tab.count(css("dialog")) == 0 and moves_left(tab) == "9 moves left"
}
