import test_tabs { BoundingBox, BrowserTab, css, open_tab, wait }
import ./builder_helpers { keep }
import ./design { design_of }
import ./designs { maze }
import ./levels { levels }
import ./list_helpers { choose_beach }
import ./page_helpers { carry_the_log, follow_hint, open_page, position, press, status }

with test_tabs

test "a hint marks the boat to haul, or the log and where it goes, until the next move" {
  tab = open_tab("/")
  press(tab, "Hint")
  expect status(tab) == "Haul Puffin." and position(tab, "hinted-boat", 1).0 == 150.0 + 56.0
  for _ in 0..2 { press(tab, "Haul Puffin") }
  expect tab.count(css(".hint")) == 0
  press(tab, "Hint")
  expect status(tab) == "Take the log in lane 1, row 1. Lay it at Puffin's bow, in lane 1, row 10."
  expect position(tab, "hinted-log", 1).0 == 178.0
  expect position(tab, "hinted-log", 2).0 == 178.0 + 56.0 * 9.0
}

test "a hint says when it's too late, and taking back that many moves mends it" {
  tab = open_tab("/")
  for _ in 0..6 { carry_the_log(tab) }
  press(tab, "Hint")
  expect status(tab) == "It can't be done from here in time. Take back 2 moves."
  for _ in 0..2 { press(tab, "Undo") }
  press(tab, "Hint")
  expect status(tab) == "Haul Puffin."
}

test "following the hints wins every beach in par" {
  set_time_limit(120s)
  number = each(1..=12)
  tab = open_page()
  choose_beach(tab, number)
  par = levels[number - 1].par
  for _ in 0..par { follow_hint(tab) }
  wait(3s)
  expect tab.is_visible("You did it in {par} moves, and nobody could do it in fewer.")
}

// The least room that's left on any side. It's negative if `inner` sticks out.
fn clearance(outer: BoundingBox, inner: BoundingBox) -> F64 {
  right = outer.x + outer.width - inner.x - inner.width
  below = outer.y + outer.height - inner.y - inner.height
  min(min(inner.x - outer.x, right), min(inner.y - outer.y, below))
}

test "the mark on Marigold stands clear of her hull" {
  set_time_limit(120s)
  tab = open_tab("/")
  tab.resize(1280, 800)
  choose_beach(tab, 10)
  press(tab, "Hint")
  expect status(tab) == "Haul Marigold."
  hull = tab.bounding_box(css(".boat.paint-2 .gunwale"))
  expect clearance(tab.bounding_box(css(".hinted-boat")), hull) >= 12.0
}

// Boxes leave out the width of a line, so a quarter of the hull's beam is allowed for that.
fn expect_pointed_at(tab: BrowserTab, boat: Int) {
  hulls = tab.bounding_boxes(css(".boat .gunwale"))
  hull = hulls[boat]
  room = min(hull.width, hull.height) / 4.0
  for part in tab.bounding_boxes(css(".hint :not(g)")) {
    expect clearance(part, hull) >= room or not part.overlaps(hull)
  }

  mark = tab.bounding_box(css(".hinted-boat"))
  expect hulls.filter(other => clearance(mark, other) >= room) == [hull]
  expect clearance(tab.bounding_box(css(".plan")), mark) >= 0.0
}

// Beach 4 has two boats in one lane, one of them at the water's edge, and beach 11 has a long one.
test "a mark surrounds just the boat that the hint names, and no part of it lies on her" {
  set_time_limit(120s)
  (width, is_motion_reduced) = each((1280, false), (390, true))
  tab = open_page(window: (width, 800), is_motion_reduced: is_motion_reduced, has_sound: true)
  var marked = Set<Text>()
  for number in [4, 11] {
    choose_beach(tab, number)
    names = tab.texts(css(".boat .name"))
    for _ in 0..4 {
      press(tab, "Hint")
      if names.find_where(name => status(tab) == "Haul {name}.") is some(boat) {
        expect_pointed_at(tab, boat)
        marked.add(names[boat])
      }

      follow_hint(tab)
    }
  }

  expect marked == Set.of(["Puffin", "Selkie", "Marigold"])
}

test "a long search for a hint goes on in the background, until the game changes" {
  set_time_limit(120s)
  tab = open_page()
  keep(tab, "Large", design_of(levels[9].beach()))
  tab.press("h")
  expect status(tab) == "Looking for a hint…"
  wait(1s)
  expect status(tab) == "Haul Marigold."
  for key in ["h", "3"] { tab.press(key) }
  wait(3s)
  expect status(tab) == "Marigold rolls up the beach." and tab.count(css(".hint")) == 0
}

test "Hint says when it can't see that far" {
  set_time_limit(240s)
  tab = open_page()
  keep(tab, "Maze", maze())
  tab.press("1")
  press(tab, "Hint")
  expect status(tab) == "Hint can't see that far." and tab.count(css(".hint")) == 0
}
