import test_tabs { css, open_tab }
import ./list_helpers { choose_beach }
import ./page_helpers {
  carry_the_log, log_rows, moves_left, open_page, press, sterns, win_first_beach,
}

with test_tabs

test "a game is still there after a reload, and can still be undone" {
  tab = open_tab("/")
  choose_beach(tab, 2)
  press(tab, "Haul Selkie")
  tab.reload()
  expect tab.is_visible("2. Side by Side") and moves_left(tab) == "9 moves left"
  expect sterns(tab) == [3.0, 3.0] and log_rows(tab) == [0.0, 4.0, 6.0]
  press(tab, "Undo")
  tab.reload()
  expect sterns(tab) == [1.0, 1.0] and tab.is_disabled("Undo")
}

test "the list shows each beach's best game, which a worse one doesn't replace" {
  set_time_limit(120s)
  tab = open_tab("/")
  win_first_beach(tab)
  press(tab, "Play it again")
  for _ in 0..2 { carry_the_log(tab) }
  win_first_beach(tab)
  tab.reload()
  tab.click(css(".chooser"))
  expect tab.texts(css(".level small")).first_items(3) == ["Best 5, par 5", "Par 6", "Par 8"]
  expect tab.is_visible("3 of 36 stars") and tab.count(css(".level .earned")) == 3
}

test "choosing the beach that's being played doesn't restart it" {
  tab = open_tab("/")
  press(tab, "Haul Puffin")
  choose_beach(tab, 1)
  expect sterns(tab) == [3.0] and tab.count(css("dialog")) == 0
}

test "changing beach in the middle of a haul shows the new one at rest" {
  tab = open_tab("/")
  choose_beach(tab, 12)
  tab.click("Haul Tern")
  choose_beach(tab, 1)
  expect sterns(tab) == [1.0] and log_rows(tab) == [2.0, 4.0, 5.0]
}

test "a saved game that has been tampered with goes only as far as the rules allow" {
  tab = open_tab("/")
  press(tab, "Haul Puffin")
  key = "game/First Drops"
  saved = tab.stored(:local, key) else panic("nothing was saved")
  one_haul = saved.cut('[').1?.cut(']').0 else panic("no moves were saved")
  tab.store(:local, key, saved.replace(one_haul, List.filled(4, Text(one_haul)).join(",")))
  tab.reload()
  expect sterns(tab) == [5.0] and moves_left(tab) == "7 moves left"
  tab.store(:local, key, "not a game")
  tab.reload()
  expect sterns(tab) == [1.0]
}

test "muting is remembered" {
  tab = open_tab("/")
  expect tab.attribute("Mute", "aria-pressed") == "false"
  tab.click("Mute")
  tab.reload()
  expect tab.attribute("Mute", "aria-pressed") == "true"
}

test "a game is still there after a look at another beach, and can still be undone" {
  tab = open_tab("/")
  for _ in 0..2 { press(tab, "Haul Puffin") }
  choose_beach(tab, 2)
  tab.reload()
  choose_beach(tab, 1)
  expect moves_left(tab) == "7 moves left" and sterns(tab) == [5.0]
  press(tab, "Undo")
  expect sterns(tab) == [3.0]
}

test "a beach whose game is over starts afresh, and Undo brings that game back" {
  set_time_limit(120s)
  tab = open_page()
  win_first_beach(tab)
  press(tab, "Next beach")
  choose_beach(tab, 1)
  expect moves_left(tab) == "9 moves left"
  press(tab, "Undo")
  expect tab.is_visible("High and dry")
}

test "a game that's put away stays away after a reload, until the very same moves win again" {
  set_time_limit(120s)
  tab = open_page()
  win_first_beach(tab)
  choose_beach(tab, 1)
  expect moves_left(tab) == "9 moves left" and tab.is_enabled("Undo")
  tab.reload()
  expect moves_left(tab) == "9 moves left" and tab.is_disabled("Undo")
  win_first_beach(tab)
  tab.reload()
  expect tab.is_visible("High and dry") and moves_left(tab) == "4 moves left"
}

test "with storage full, the page says so, and beaches can still be changed and played" {
  tab = open_page()
  tab.set_storage_full(true)
  press(tab, "Haul Puffin")
  expect tab.is_visible("Your changes couldn't be saved on this device.")
  choose_beach(tab, 2)
  press(tab, "Haul Puffin")
  expect sterns(tab) == [3.0, 3.0]
  choose_beach(tab, 1)
  expect sterns(tab) == [3.0]
}
