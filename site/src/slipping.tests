// Presses that slip a few pixels before they're let go.
import random { Rng }
import test_tabs { BrowserTab, css, wait }
import ./builder_helpers { build_on_copy }
import ./list_helpers { choose_beach }
import ./page_helpers { log_rows, moves_left, open_page, point_at_row, press, saved_texts }

with test_tabs

data Device { tab: BrowserTab, is_touch: Bool }

fn Device.new(width: Int, height: Int, is_touch: Bool, browser: Str = "tab") -> Device {
  Device { tab: open_page(browser: browser, window: (width, height), is_touch: is_touch), is_touch }
}

// Goes down at a point of the window, and through each of these offsets from it.
fn Device.press_at(self, x: F64, y: F64, path: [(F64, F64)]) {
  page = css("main")
  if @is_touch {
    @tab.finger_down(page, x, y)
    for (right, down) in path { @tab.finger_move(page, x + right, y + down) }
    @tab.finger_up()
  } else {
    @tab.point_at(page, x, y)
    @tab.pointer_down()
    for (right, down) in path { @tab.point_at(page, x + right, y + down) }
    @tab.pointer_up()
  }

  wait(2s)
}

fn Device.slip_on(self, target: Str, pixels: F64) {
  box = @tab.bounding_box(target)
  @press_at(box.x + box.width / 2.0, box.y + box.height / 2.0, [(pixels, 0.0)])
}

const loaded_log = "Pick up the log in lane 1, row 10"

fn make_puffin_safe(tab: BrowserTab) {
  choose_beach(tab, 3)
  for _ in 0..2 { tab.press("1") }
  wait(2s)
}

test "a tap that slides on a log under a safe boat only picks it up" {
  phone = Device(390, 664, true)
  make_puffin_safe(phone.tab)
  phone.slip_on(loaded_log, each(7.0, 12.0))
  expect phone.tab.count(css(".lifted")) == 1 and moves_left(phone.tab) == "10 moves left"
}

test "with reduced motion, such a tap neither carries the log nor hauls the boat" {
  phone = Device(390, 664, true)
  phone.tab.set_reduced_motion(true)
  phone.tab.visit("/#beach=AAACCAAAAQQBAAIBAQAEAQEABQEAAQgEAQEJAQEBCgEBAQsBU2xpcPcNHBs")
  wait(1s)
  phone.slip_on("Pick up the log in lane 2, row 11", each(7.0, 12.0))
  expect phone.tab.count(css(".lifted")) == 1 and moves_left(phone.tab) == "5 moves left"
}

test "a click that slips hauls a boat, and a longer drag still carries a log" {
  mouse = Device(1280, 800, false)
  tab = mouse.tab
  for pixels in [5.0, 12.0] { mouse.slip_on("Haul Puffin", pixels) }
  expect moves_left(tab) == "7 moves left"
  point_at_row(tab, 0.5)
  tab.pointer_down()
  point_at_row(tab, 9.5)
  tab.pointer_up()
  expect moves_left(tab) == "6 moves left"
}

test "a click that slips on the log in hand puts it back" {
  mouse = Device(1280, 800, false)
  make_puffin_safe(mouse.tab)
  mouse.slip_on(loaded_log, 0.0)
  expect mouse.tab.count(css(".lifted")) == 1
  mouse.slip_on(loaded_log, 5.0)
  expect mouse.tab.count(css(".lifted")) == 0 and moves_left(mouse.tab) == "10 moves left"
}

test "in the builder, a click that slips puts a log where it began" {
  mouse = Device(1280, 800, false)
  build_on_copy(mouse.tab, "First Drops")
  mouse.tab.click("Log")
  mouse.slip_on("Put it in lane 1, row 12", 8.0)
  expect log_rows(mouse.tab) == [2.0, 4.0, 5.0, 11.0]
}

// A point anywhere in one of the things that match.
fn point_in(tab: BrowserTab, selector: Str, edit rng: Rng) -> (F64, F64) {
  boxes = tab.bounding_boxes(css(selector))
  box = boxes[rng.below(boxes.size)]
  ((box.x + rng.float() * box.width).floor(), (box.y + rng.float() * box.height).floor())
}

fn offset(pixels: F64, edit rng: Rng) -> (F64, F64) {
  angle = rng.float() * 6.283
  (pixels * angle.cos(), pixels * angle.sin())
}

const in_game: List<Text> = [
  ".boat", ".boat, .near .side-hull", ".near .side-hull, .log", ".handle, .lane",
  ".destination, .handle, .lane", ".tools button:nth-child(-n + 2)",
]

const in_builder: List<Text> = [".lane", ".boat, .log", ".boat, .log", "[aria-label=Tools] button"]

test "anywhere in any window, a press that stays within 12 pixels does what a still one does" {
  set_time_limit(240s)
  (width, height, is_touch) = each((1280, 800, false), (568, 320, false), (390, 800, true))
  is_building = each(false, true)
  var rng = random.new(width)
  still = Device(width, height, is_touch, browser: "still")
  slipping = Device(width, height, is_touch, browser: "slipping")
  for tab in [still.tab, slipping.tab] {
    tab.set_reduced_motion(true)
    if is_building { build_on_copy(tab, "Lend a Log") } else { make_puffin_safe(tab) }
    if is_building { tab.click("Move") }
    wait(1s)
  }

  targets = if is_building { in_builder } else { in_game }
  for turn in 0..18 {
    (x, y) = point_in(still.tab, targets[turn % targets.size], edit rng)
    path = [offset(12.0, edit rng), offset(F64(4 * rng.below(4)), edit rng)]
    still.press_at(x, y, [])
    slipping.press_at(x, y, path)
    expect slipping.tab.screen() == still.tab.screen()
    expect saved_texts(slipping.tab) == saved_texts(still.tab)
  }
}

test "no press or drag, of any length, makes more than one move" {
  set_time_limit(240s)
  device = Device(390, 664, each(false, true))
  tab = device.tab
  tab.set_reduced_motion(true)
  make_puffin_safe(tab)
  var rng = random.new(1), carries = 0
  for pixels in [7.0, 12.0, 13.0, 14.0, 16.0, 40.0] {
    for _ in 0..3 {
      (x, y) = point_in(tab, ".handle .outline", edit rng)
      device.press_at(x, y, [offset(pixels, edit rng)])
      if moves_left(tab) == "9 moves left" {
        expect pixels > 12.0
        carries += 1
        tab.press("z")
      }

      tab.press("escape")
      expect moves_left(tab) == "10 moves left"
    }
  }

  expect carries > 0
}

test "a click that slips off the edge of a button still presses it" {
  mouse = Device(1280, 800, false)
  for _ in 0..2 { mouse.tab.press("1") }
  box = mouse.tab.bounding_box("Undo")
  mouse.press_at(box.x + box.width - 1.0, box.y + box.height / 2.0, [(12.0, 0.0)])
  expect moves_left(mouse.tab) == "8 moves left"
}

test "the second half of a double click doesn't pick up the log that the first laid down" {
  tab = open_page(window: (1280, 800))
  tab.set_reduced_motion(true)
  tab.click(css(".handle"))
  wait(1s)
  tab.double_click(css(".destination"))
  wait(2s)
  expect moves_left(tab) == "8 moves left" and tab.count(css(".lifted")) == 0
}

test "a press does nothing if a key changes the beach before it's let go" {
  tab = open_page(window: (1280, 800))
  choose_beach(tab, 12)
  wait(1s)
  tab.hover(css(".paint-3 .number"))
  tab.pointer_down()
  tab.press("b")
  tab.press_in(css("li:nth-child(1) .level"), "enter")
  tab.pointer_up()
  wait(2s)
  expect moves_left(tab) == "9 moves left"
}

test "neither a drag along a hull nor a right click hauls her" {
  mouse = Device(1280, 800, false)
  for hull in ["Haul Puffin", css(".planking")] { mouse.slip_on(hull, 30.0) }
  mouse.tab.right_click("Haul Puffin")
  wait(2s)
  expect moves_left(mouse.tab) == "9 moves left"
  press(mouse.tab, "Haul Puffin")
  expect moves_left(mouse.tab) == "8 moves left"
}

test "two fingers don't make a press" {
  tab = open_page(window: (1280, 800), is_touch: true)
  tab.finger_down(css(".plan"), 300.0, 228.0)
  tab.finger_down(css(".plan"), 800.0, 228.0, finger: 2)
  for finger in each([1, 2], [2, 1]) { tab.finger_up(finger: finger) }
  wait(2s)
  expect moves_left(tab) == "9 moves left"

  // This is where the first finger was.
  tab.finger_down(css(".plan"), 300.0, 228.0)
  tab.finger_up()
  wait(2s)
  expect moves_left(tab) == "8 moves left"
}
