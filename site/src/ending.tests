import test_tabs { css, open_tab, role }
import ./page_helpers { carry_the_log, moves_left, press, status, sterns, win_first_beach }

with test_tabs

test "a perfect game earns three stars, and leads to the next beach" {
  tab = open_tab("/")
  win_first_beach(tab)
  expect status(tab) == "Puffin rolls up the beach. 1 log drops out behind. Puffin is safe!"
  expect tab.is_visible("You did it in 5 moves, and nobody could do it in fewer.")
  expect tab.is_visible(role(:img, "3 of 3 stars")) and tab.count(css(".ending .earned")) == 3
  expect tab.is_focused("Next beach")
  tab.click("Next beach")
  expect tab.texts(css(".boat .name")) == ["Puffin", "Selkie"]
  expect moves_left(tab) == "10 moves left" and tab.is_disabled("Undo")
  expect tab.count(css(".ending")) == 0
}

test "two wasted moves cost a star" {
  tab = open_tab("/")
  for _ in 0..2 { carry_the_log(tab) }
  win_first_beach(tab)
  expect tab.is_visible("You did it in 7 moves. It can be done in 5.")
  expect tab.count(css(".ending .earned")) == 2
}

test "the storm comes when the moves run out, and a move can be taken back" {
  tab = open_tab("/")
  for _ in 0..8 { carry_the_log(tab) }
  expect moves_left(tab) == "1 move left" and tab.count(css(".ending")) == 0
  expect tab.count(css(".pips i")) == 9 and tab.count(css(".pips .spent")) == 8
  press(tab, "Haul Puffin")
  expect tab.is_visible("You're out of moves, and Puffin is still below the tide mark.")
  expect tab.count(css(".adrift")) == 1
  tab.press_in("Haul Puffin", "enter")
  expect sterns(tab) == [3.0] and status(tab) == "The storm is here, and the work is over."
  press(tab, "Take back a move")
  expect moves_left(tab) == "1 move left" and tab.count(css(".ending")) == 0
}
