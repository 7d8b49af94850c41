import test_tabs { css, open_tab }
import ./list_helpers { choose_beach }
import ./page_helpers {
  carry, moves_left, open_page, point_at_row, position, press, win_first_beach,
}

with test_tabs

test "pointing at a boat outlines where it and its logs would go, at no cost" {
  tab = open_tab("/")
  expect tab.count(css(".ghost")) == 0
  tab.hover("Haul Puffin")
  expect position(tab, "ghost-hull", 1).0 == 150.0 + 56.0 * 3.0
  logs = List.filled_by(3, i => position(tab, "ghost-log", i + 1).0)
  expect logs == [3.0, 5.0, 6.0].map(row => 178.0 + 56.0 * row)
  expect tab.count(css(".ghost.refused")) == 0 and moves_left(tab) == "9 moves left"
  tab.hover(css("h1"))
  expect tab.count(css(".ghost")) == 0
}

test "the outline takes in every boat that would be dragged along" {
  tab = open_tab("/")
  win_first_beach(tab)
  tab.double_click("Next beach")
  expect moves_left(tab) == "10 moves left"
  tab.hover("Haul Puffin")
  expect tab.count(css(".ghost-hull")) == 2
}

test "a haul that would tip the boat marks the half that would be bare" {
  tab = open_tab("/")
  for _ in 0..2 { press(tab, "Haul Puffin") }
  tab.hover("Haul Puffin")
  expect tab.count(css(".ghost.refused")) == 1

  // The stern would be on row 7, and the front half starts two rows further on.
  expect position(tab, "bare-half", 1).0 == 150.0 + 56.0 * 7.0
  expect tab.attribute(css(".bare-half > rect"), "x") == "112"
}

test "a haul that would ram the boat ahead is marked where the two would meet" {
  tab = open_page()
  choose_beach(tab, 4)
  for boat in ["Selkie", "Puffin", "Puffin"] { press(tab, "Haul {boat}") }
  carry(tab, "lane 1, row 9", "lane 1, row 2")
  tab.focus("Haul Puffin")

  // Puffin's bow and Selkie's stern are both at the tide mark.
  expect tab.attribute(css(".ghost g:has(> .cross)"), "transform") == "translate(598 228)"
}

test "a log in hand shows where it would come to rest" {
  tab = open_tab("/")
  for _ in 0..2 { press(tab, "Haul Puffin") }
  tab.click(css(".handle"))
  point_at_row(tab, 13.5)
  expect position(tab, "ghost-log", 1).0 == 178.0 + 56.0 * 9.0
}

// The short log holds up a long one, so once it's lifted, that rolls and it follows.
test "a marked place that has the focus shows where the log would come to rest" {
  tab = open_tab("/")
  moves = `{"haul":0},{"haul":0},{"carry":[2,0,0]},{"carry":[3,1,5]},{"haul":1},{"haul":1}`
  tab.store(:local, "attempt", `{"level":"Lend a Log","moves":[MOVES]}`.replace("MOVES", moves))
  tab.reload()
  tab.press_in("Pick up the log in lane 1, row 1", "enter")
  tab.focus("Lay it against another log, in lane 2, row 3")
  expect position(tab, "ghost-log", 1) == (178.0 + 56.0, 280.0)
}
