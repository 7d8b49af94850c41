import test_tabs { css, wait }
import ./builder_helpers { build, check_draft, enter_builder, place }
import ./designs { lee_shore, log, tangle }
import ./page_helpers { open_page, position, status }

with test_tabs

test "Check gives the par or the first fault, and marks the boat or the logs at fault" {
  tab = open_page()
  enter_builder(tab)
  expect check_draft(tab) == "Add a boat that's below the tide mark."
  build(tab, lee_shore())
  tab.reload()
  expect check_draft(tab) == "Par 7."

  tab.click("Remove")
  tab.click("Remove the log in lane 1, row 4")
  expect check_draft(tab) == "Puffin would tip, with no log under her back half."
  expect position(tab, "bare-half", 1) == position(tab, "boat", 1)
  expect tab.attribute(css(".bare-half > rect"), "x") == "0"
  tab.click("Undo")
  expect tab.count(css(".bare-half")) == 0

  tab.click("Remove the log in lane 2, row 8")
  expect check_draft(tab) == "Selkie would tip, with no log under her front half."
  expect position(tab, "bare-half", 1) == position(tab, "boat", 2)
  expect tab.attribute(css(".bare-half > rect"), "x") == "168"
  tab.click("Undo")

  tab.click("Remove the log in lane 1, row 7")
  expect check_draft(tab) == "It can't be won in 15 moves."
  tab.click("Undo")

  // The second log lies against the first, and would follow it.
  for count in 1..=2 {
    place(tab, log(1, 12 + count))
    expect check_draft(tab) == "A loose log would roll. Lay it against something."
    expect tab.count(css(".loose")) == count
    expect position(tab, "loose", count) == position(tab, "log", 5 + count)
  }

  for _ in 0..2 { tab.click("Undo") }
  place(tab, log(2, 11))
  expect check_draft(tab) == "Par 6."
}

test "an edit in the middle of a check means that its answer never comes" {
  set_time_limit(120s)
  tab = open_page()
  build(tab, tangle())
  expect check_draft(tab) == "It can't be won in 15 moves."
  tab.click("Remove")
  tab.click("Check")
  expect status(tab) == "Checking…"
  tab.click("Remove the log in lane 2, row 7")
  wait(1m)
  expect status(tab) == "You take away the log in lane 2, row 7." and tab.is_visible("Check")
}

test "a check can be stopped, and started again" {
  tab = open_page()
  build(tab, lee_shore())
  tab.click("Check")
  tab.click("Stop")
  wait(1m)
  expect status(tab) == "You stopped the check."
  expect check_draft(tab) == "Par 7."
}

test "an edit in another tab discards the answer too" {
  (first, second) = (open_page(), open_page())
  build(first, lee_shore().after(:remove(6)))
  _ = check_draft(first)
  expect first.count(css(".bare-half")) == 1
  enter_builder(second)
  second.click("Clear")
  expect first.count(css(".bare-half")) == 0
}
