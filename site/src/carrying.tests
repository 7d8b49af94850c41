import test_tabs { BrowserTab, css, open_tab, wait }
import ./list_helpers { choose_beach }
import ./page_helpers {
  carry, log_rows, moves_left, open_page, point_at_row, press, status, sterns,
}

with test_tabs

const dropped_log = "Pick up the log in lane 1, row 1"
const at_the_bow = "Lay it at Puffin's bow, in lane 1, row 10"

// Puffin lies on rows 5 to 8, with logs on rows 6 and 7. The third has rolled to the water.
fn after_two_hauls() -> BrowserTab {
  tab = open_tab("/")
  press(tab, "Haul Puffin")
  press(tab, "Haul Puffin")
  tab
}

fn start_dragging(tab: BrowserTab) {
  point_at_row(tab, 0.5)
  tab.pointer_down()
  point_at_row(tab, 3.0)
  expect tab.count(css(".lifted")) == 1
}

test "a log is picked up, and laid at the bow" {
  tab = after_two_hauls()
  tab.click(dropped_log)
  expect tab.count(css(".destination")) == 1
  press(tab, at_the_bow)
  expect log_rows(tab) == [9.0, 6.0, 7.0]
  expect status(tab) == "The log comes to rest at Puffin's bow."
  expect tab.count(css(".destination")) == 0
}

test "a log can be carried by the keyboard alone" {
  tab = after_two_hauls()
  tab.press_in(dropped_log, "enter")
  expect tab.is_focused(at_the_bow)
  tab.press("space")
  wait(2s)
  expect log_rows(tab) == [9.0, 6.0, 7.0]
  expect tab.is_focused("Pick up the log in lane 1, row 10")
}

test "a log that's pressed twice is put back" {
  tab = after_two_hauls()
  tab.click(dropped_log)
  press(tab, dropped_log)
  expect tab.count(css(".lifted")) == 0 and log_rows(tab) == [0.0, 6.0, 7.0]
}

test "a log with a boat on it can't be picked up" {
  tab = after_two_hauls()
  expect tab.count(css(".handle")) == 1

  // This is the end of the log that shows beside the hull.
  tab.point_at(css(".plan"), 178.0 + 56.0 * 6.0, 228.0 + 40.0)
  tab.pointer_down()
  tab.pointer_up()
  expect status(tab).starts_with("That log has a boat's weight on it.")
  expect tab.count(css(".lifted")) == 0
}

test "a log that's dragged far up the beach rolls back to the bow" {
  tab = after_two_hauls()
  start_dragging(tab)
  point_at_row(tab, 14.5)
  tab.pointer_up()
  wait(300ms)
  expect log_rows(tab)[0] > 13.0
  wait(2s)
  expect log_rows(tab) == [9.0, 6.0, 7.0] and tab.count(css(".lifted")) == 0
}

test "pressing a boat with a log in hand lays the log at its bow, and doesn't haul" {
  tab = after_two_hauls()
  tab.click(dropped_log)
  point_at_row(tab, 6.5)
  tab.pointer_down()
  tab.pointer_up()
  wait(2s)
  expect log_rows(tab) == [9.0, 6.0, 7.0] and sterns(tab) == [5.0]
}

test "with a log in hand, a hull in the side view takes no press, but one on the beach does" {
  tab = after_two_hauls()
  tab.click(dropped_log)
  press(tab, css(".planking"))
  expect tab.count(css(".lifted")) == 1 and moves_left(tab) == "7 moves left"
  press(tab, "Haul Puffin")
  expect moves_left(tab) == "6 moves left"
  expect status(tab) == "The log comes to rest at Puffin's bow."
}

test "a log that's dropped off the beach, or would only roll back, goes back where it was" {
  tab = after_two_hauls()
  for row in [18.0, 3.5] {
    start_dragging(tab)
    point_at_row(tab, row)
    tab.pointer_up()
    wait(2s)
    expect log_rows(tab) == [0.0, 6.0, 7.0] and tab.count(css(".lifted")) == 0
    expect moves_left(tab) == "7 moves left"
  }
}

test "a finger drags a log, and a drag that's interrupted puts it back" {
  tab = open_page(is_touch: true, has_sound: true)
  handle = "Pick up the log in lane 1, row 6"
  tab.finger_down(handle, 20.0, 40.0)
  tab.finger_move(css(".plan"), 178.0, 228.0)
  expect tab.count(css(".lifted")) == 1
  tab.cancel_touch()
  expect tab.count(css(".lifted")) == 0 and log_rows(tab) == [2.0, 4.0, 5.0]

  tab.finger_down(handle, 20.0, 40.0)
  tab.finger_move(css(".plan"), 178.0, 228.0)
  tab.finger_up()
  wait(2s)
  expect log_rows(tab) == [2.0, 4.0, 0.0]
}

test "an undo in the middle of a drag ends it, and the next drag still works" {
  tab = after_two_hauls()
  start_dragging(tab)
  tab.press("z")
  point_at_row(tab, 12.5)
  tab.pointer_up()
  press(tab, "Redo")
  expect log_rows(tab) == [0.0, 6.0, 7.0] and moves_left(tab) == "7 moves left"
  start_dragging(tab)
  point_at_row(tab, 9.5)
  tab.pointer_up()
  wait(2s)
  expect log_rows(tab) == [9.0, 6.0, 7.0] and moves_left(tab) == "6 moves left"
}

test "pressing a second log swaps it for the one in hand, at no cost" {
  tab = open_tab("/")
  choose_beach(tab, 6)
  for _ in 0..3 { press(tab, "Haul Puffin") }
  tab.click(css(".handle:nth-child(1 of .handle)"))
  tab.click(css(".handle:nth-child(2 of .handle)"))
  expect tab.attribute(css(".handle:nth-child(2 of .handle)"), "aria-pressed") == "true"
  expect tab.count(css(".lifted")) == 1 and moves_left(tab) == "10 moves left"
}

test "a press on a safe boat's number hauls her, though a log lies next to it" {
  tab = open_tab("/")
  choose_beach(tab, 4)
  press(tab, "Haul Selkie")
  carry(tab, "lane 1, row 5", "lane 1, row 13")
  press(tab, "Hint")
  expect status(tab) == "Haul Selkie."
  point_at_row(tab, 10.1)
  tab.pointer_down()
  tab.pointer_up()
  wait(2s)
  expect tab.count(css(".lifted")) == 0 and sterns(tab) == [0.0, 10.0]
}

test "a log that has nowhere else to go is said to have none" {
  tab = open_tab("/")
  choose_beach(tab, 4)
  press(tab, "Haul Selkie")
  carry(tab, "lane 1, row 5", "lane 1, row 13")
  for _ in 0..2 { press(tab, "Haul Selkie") }
  tab.click("Pick up the log in lane 1, row 5")
  expect tab.count(css(".lifted")) == 1 and tab.count(css(".destination")) == 0
  expect status(tab) == "There's nowhere else to lay this log."
}
