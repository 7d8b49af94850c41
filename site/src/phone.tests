import test_tabs { css, wait }
import ./builder_helpers { keep }
import ./designs { long_haul }
import ./list_helpers { choose_beach }
import ./page_helpers { moves_left, open_page, status, sterns }

with test_tabs

const phone = (360, 680)

test "on a phone, a tap hauls a boat up the screen" {
  tab = open_page(window: phone, is_touch: true, has_sound: true)
  before = tab.bounding_box("Haul Puffin")
  tab.tap("Haul Puffin")
  wait(2s)
  after = tab.bounding_box("Haul Puffin")
  expect sterns(tab) == [3.0] and after.y < before.y and (after.x - before.x).abs() < 1.0
}

test "on a phone, a log is dropped in the lane and the row that the finger is over" {
  tab = open_page(window: phone, is_touch: true, has_sound: true)
  choose_beach(tab, 7)
  tab.finger_down("Pick up the log in lane 1, row 7", 20.0, 10.0)

  // This is the middle of the right-hand lane, at row 12 of the upright plan.
  tab.finger_move(css(".plan"), 280.0, 1166.0 - 178.0 - 56.0 * 12.0)
  tab.finger_up()
  wait(3s)
  expect tab.is_visible("Pick up the log in lane 2, row 7")
  expect status(tab) == "The log comes to rest against another log."
}

test "everything fits a phone, whichever way it's turned" {
  tab = open_page(window: phone, is_touch: true, has_sound: true)
  choose_beach(tab, 5)
  for (width, height) in [(360, 680), (740, 360)] {
    tab.resize(width, height)
    expect not tab.overflows_horizontally(css("html"))
    hint = tab.bounding_box("Hint")
    expect hint.x + hint.width <= F64(width) and hint.y + hint.height <= F64(height)
    boat = tab.bounding_box("Haul Puffin")
    expect (boat.height > boat.width) == (height > width)
  }
}

test "the longest name and the highest limit fit every size of window" {
  set_time_limit(120s)
  tab = open_page(window: phone, is_touch: true, has_sound: true)
  keep(tab, "W".repeat(24), long_haul(9), spare_moves: 8)
  expect moves_left(tab) == "23 moves left"
  for (width, height) in [
    (320, 680), (720, 680), (1000, 680), (1280, 800), (667, 375), (390, 800),
  ] {
    tab.resize(width, height)
    expect not tab.overflows_horizontally(css("html"))
    boxes = tab.bounding_boxes(css("main > header :is(button, .moves-left)"))
    expect boxes.size == 4
    for at, box in boxes {
      right = boxes.get(at + 1)?.x else F64(width)
      expect box.x >= 0.0 and box.x + box.width <= right
      expect box.y >= 0.0 and box.y + box.height <= F64(height)
    }
  }
}
