import test_tabs { BrowserTab, css, wait }
import ./builder_helpers { build, build_on_copy, enter_builder, place, square_for }
import ./design { Design, design_of }
import ./designs { boat, built, lee_shore, log, post, tangle }
import ./levels { levels }
import ./page_helpers { advice, moves_left, open_page, press, status }
import ./reading_back { expect_shown }

with test_tabs

test "the builder starts empty, and its draft survives a reload" {
  design = each(lee_shore(), tangle())
  tab = open_page()
  enter_builder(tab)
  expect_shown(tab, Design.empty())
  build(tab, design)
  expect_shown(tab, design)
  tab.reload()
  expect_shown(tab, design)
  tab.click("Back to the game")
  tab.reload()
  expect moves_left(tab) == "9 moves left"
  enter_builder(tab)
  expect_shown(tab, design)
}

test "a refused edit gives its reason, and isn't a step to undo" {
  tab = open_page()
  build(tab, lee_shore())
  place(tab, post(1, 2))
  expect status(tab) == "You put the post between lanes 1 and 2, row 2."
  tab.click("1 lane")
  expect status(tab) == "That would leave a boat off the beach."
  place(tab, boat(1, 9, 11))
  expect status(tab) == "Two boats would overlap."
  place(tab, log(1, 2, span: 2))
  expect status(tab) == "That would leave a log across a post."
  for row in 13..=16 { place(tab, log(1, row)) }
  expect status(tab) == "A beach can't have more than 8 logs."
  for _ in 0..4 { tab.click("Undo") }
  expect_shown(tab, lee_shore())
  tab.click("Redo")
  expect_shown(tab, lee_shore().after(:place(post(1, 2))))
}

test "pointing at a square outlines the piece, in red if it would be refused" {
  tab = open_page()
  enter_builder(tab)
  tab.hover("Put it in lane 1, row 13")
  expect tab.count(css(".proposed")) == 1 and tab.count(css(".proposed.refused")) == 0
  tab.hover("Put it in lane 1, row 14")
  expect tab.count(css(".proposed.refused")) == 1
}

test "a copy shows a beach as it starts, and neither it nor the builder's keys touch the game" {
  tab = open_page()
  press(tab, "Haul Puffin")
  build(tab, lee_shore())
  tab.press("b")
  tab.click("Build on a copy of First Drops")
  expect_shown(tab, design_of(levels[0].beach()))
  tab.click("Clear")
  expect_shown(tab, Design.empty())
  for key in ["1", "r", "z", "z"] { tab.press(key) }
  expect_shown(tab, lee_shore())
  tab.click("Back to the game")
  expect moves_left(tab) == "8 moves left"
}

test "the builder tells of a copy, where a post can go, clearing, undoing and redoing" {
  tab = open_page()
  build_on_copy(tab, "First Drops")
  expect status(tab) == "Here's your copy. Undo brings back the draft that you had."
  tab.click("Post")
  expect tab.count(css(".square")) == 0
  expect advice(tab) == "A post stands between two lanes, so add a lane first."
  tab.click("2 lanes")
  expect tab.count(css(".square")) == 16 and advice(tab) == "Press the line between two lanes."
  tab.click("Clear")
  expect status(tab) == "The beach is bare again."
  tab.click("Undo")
  expect status(tab) == "You think better of it."
  tab.click("Redo")
  expect status(tab) == "You were right the first time."
}

test "two tabs build one draft, and neither undoes the other's work" {
  (first, second) = (open_page(), open_page())
  for tab in [first, second] { enter_builder(tab) }
  place(first, boat(1, 1, 4))
  place(second, log(2, 1))
  expect first.is_disabled("Undo")
  for tab in [first, second] { expect_shown(tab, built(2, [boat(1, 1, 4), log(2, 1)])) }
}

test "a saved draft that breaks the rules isn't shown" {
  tab = open_page()
  enter_builder(tab)
  tab.store(:local, "draft", `{"lanes":2,"pieces":[{"kind":"boat","lane":0,"row":15,"length":4}]}`)
  tab.reload()
  expect_shown(tab, Design.empty())
}

test "Lee Shore can be built by the keyboard alone" {
  set_time_limit(120s)
  tab = open_page()
  tab.press("b")
  tab_to(tab, "Build a beach")
  tab.press("enter")
  tab_to(tab, "Length")
  for _ in 0..2 { tab.press("down") }
  tab_to(tab, "Put it in lane 1, row 1", key: "shift+tab")
  keys = "right right right enter down right enter 2 up left enter right right right enter right enter down left enter right space"
  for key in keys.words() { tab.press(key) }
  expect_shown(tab, lee_shore())
  tab.press("c")
  wait(1s)
  expect status(tab) == "Par 7."
}

fn tab_to(tab: BrowserTab, target: Str, key: Str = "tab") {
  for _ in 0..40 {
    if tab.is_focused(target) { break }
    tab.press(key)
  }

  expect tab.is_focused(target)
}

test "Lee Shore can be built by touch alone, on a phone" {
  set_time_limit(120s)
  tab = open_page(window: (390, 800), is_touch: true)
  tab.tap(css(".chooser"))
  tab.tap("Build a beach")
  tab.type("Length", "6 long")
  for piece in lee_shore().pieces {
    tab.tap(if piece.kind == :boat { "Boat" } else { "Log" })
    square = tab.bounding_box(square_for(piece))
    expect min(square.width, square.height) >= 24.0
    tab.tap(square_for(piece))
  }

  expect_shown(tab, lee_shore())
  tab.tap("Check")
  wait(1s)
  expect status(tab) == "Par 7."
  for (width, height) in [(390, 800), (320, 568), (740, 360), (720, 900)] {
    tab.resize(width, height)
    for box in tab.bounding_boxes(css(":is(header, footer) :is(button, select)")) {
      expect box.x >= 0.0 and box.x + box.width <= F64(width) and box.y + box.height <= F64(height)
    }
  }
}
