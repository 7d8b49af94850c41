import test_tabs { BrowserTab, css, wait }
import ./builder_helpers { build, enter_builder }
import ./design { Design }
import ./designs { boat, built, log, post }
import ./page_helpers { open_page, status }
import ./reading_back { expect_shown }

with test_tabs

const puffin = "Puffin in lane 1, rows 2 to 5"
const loaded_log = "the log in lane 1, row 2"

fn start() -> Design {
  built(2, [boat(1, 2, 5), log(1, 2), boat(2, 1, 3), post(1, 12)])
}

fn with_tool(tool: Str) -> BrowserTab {
  tab = open_page()
  build(tab, start())
  tab.click(tool)
  tab
}

// Lanes and rows count from 1.
fn point_at(tab: BrowserTab, lane: Int, row: Int) {
  tab.point_at(css(".plan"), 122.0 + 56.0 * F64(row), 72.0 + 104.0 * F64(lane))
}

fn drag_puffin_to(tab: BrowserTab, lane: Int, row: Int) {
  point_at(tab, 1, 4)
  tab.pointer_down()
  point_at(tab, lane, row)
}

test "a piece is moved by pressing it and then a square, and a boat leaves her logs behind" {
  tab = with_tool("Move")
  tab.click("Move {puffin}")
  expect status(tab) == "Where should {puffin} go?"
  tab.click("Put it in lane 2, row 9")
  tab.click("Move the post between lanes 1 and 2, row 12")
  tab.click("Put it between lanes 1 and 2, row 1")
  expect_shown(tab, built(2, [boat(2, 9, 12), log(1, 2), boat(2, 1, 3), post(1, 1)]))
}

test "a piece is moved by the keyboard, and Escape puts it back" {
  tab = with_tool("Move")
  tab.press_in("Move {loaded_log}", "enter")
  for key in ["right", "escape"] { tab.press(key) }
  expect tab.is_focused("Move {loaded_log}")
  for key in ["enter", "right", "down", "enter"] { tab.press(key) }
  expect tab.is_focused("Move the log in lane 2, row 3")
  expect_shown(tab, start().after(:move(1, 1, 2)))
}

test "a dragged piece goes as far as the pointer does, unless that's refused" {
  tab = with_tool("Move")
  drag_puffin_to(tab, 1, 2)
  expect tab.count(css(".proposed.refused")) == 1
  tab.pointer_up()
  expect status(tab) == "That would leave a boat off the beach."
  wait(1s)
  drag_puffin_to(tab, 2, 10)
  tab.pointer_up()
  expect status(tab) == "You put Puffin in lane 2, rows 8 to 11."
  expect_shown(tab, start().after(:move(0, 1, 7)))
}

test "Escape or an undo in the middle of a drag ends it" {
  (key, expected) = each(("escape", start()), ("z", start().after(:remove(3))))
  tab = with_tool("Move")
  drag_puffin_to(tab, 2, 10)
  tab.press(key)
  tab.pointer_up()
  expect_shown(tab, expected)
  expect tab.count(css(".held")) == 0
}

test "on a phone, a finger drags a boat up the screen, and taps a log to move or remove it" {
  set_time_limit(120s)
  tab = open_page(window: (390, 800), is_touch: true)
  build(tab, start())
  tab.tap("Move")
  tab.tap("Move {loaded_log}")
  tab.tap("Put it in lane 2, row 3")
  tab.finger_down(css(".plan"), 176.0, 820.0)
  tab.finger_move(css(".plan"), 280.0, 820.0 - 56.0 * 4.0)
  tab.finger_up()
  expect_shown(tab, built(2, [boat(2, 6, 9), log(2, 3), boat(2, 1, 3), post(1, 12)]))
  tab.tap("Remove")
  tab.tap("Remove the log in lane 2, row 3")
  expect tab.count(css(".log")) == 0
}

test "removing a boat renames the next, and a log can be taken from under a hull" {
  tab = with_tool("Remove")
  tab.click("Remove {loaded_log}")
  tab.press_in("Remove {puffin}", "enter")
  expect status(tab) == "You take away {puffin}."
  expect_shown(tab, built(2, [boat(2, 1, 3), post(1, 12)]))
  expect tab.is_visible("Remove Puffin in lane 2, rows 1 to 3")
}

test "a piece in hand is let go if another tab changes the draft" {
  (first, second) = (with_tool("Move"), open_page())
  first.click("Move {loaded_log}")
  enter_builder(second)
  second.click("Clear")
  expect status(first) == "The draft was changed in another tab."
  expect first.count(css(".held, .square")) == 0
}
