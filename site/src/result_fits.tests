import test_tabs { BoundingBox, BrowserTab, css, open_blank_tab, role, wait }
import ./page_helpers { carry }

with test_tabs

fn open_phone() -> BrowserTab {
  tab = open_blank_tab()
  tab.add_touch_screen()
  tab.set_reduced_motion(true)
  tab.set_frame_rate(3)
  tab.store(:local, "muted", "true")
  tab.visit("/")
  tab
}

fn is_inside(box: BoundingBox, outer: BoundingBox) -> Bool {
  outer.x <= box.x
    and outer.y <= box.y
    and box.x + box.width <= outer.x + outer.width
    and box.y + box.height <= outer.y + outer.height
}

fn expect_result_fits(tab: BrowserTab, width: Int, height: Int) {
  tab.resize(width, height)
  result = tab.bounding_box(css(".ending"))
  expect is_inside(result, BoundingBox { x: 0.0, y: 0.0, width: F64(width), height: F64(height) })
  parts = tab.bounding_boxes(css(".ending :is(.award, h2, p, button)"))
  for at, part in parts {
    expect is_inside(part, result) and not parts[..at].any(other => other.overlaps(part))
  }

  expect not tab.overflows_horizontally(css(".ending :is(h2, p, button)"))
  others = tab.bounding_boxes(css("button:not(.ending *), .countdown"))
  expect others.size == 8 and not others.any(other => other.overlaps(result))
}

test "on a small phone, a win or a loss leaves the buttons and the count of moves clear" {
  set_time_limit(120s)
  tab = open_phone()
  if each(true, false) {
    for _ in 0..2 { tab.press("1") }
    carry(tab, "lane 1, row 1", "lane 1, row 10")
    for _ in 0..2 { tab.press("1") }
  } else {
    for turn in 0..9 {
      (from, to) = if turn % 2 == 0 { (6, 1) } else { (1, 6) }
      carry(tab, "lane 1, row {from}", "lane 1, row {to}")
    }
  }

  for (width, height) in [(667, 375), (667, 331), (568, 320), (320, 568)] {
    expect_result_fits(tab, width, height)
    tab.tap("1. First Drops")
    expect tab.is_visible(role(:dialog, "Beaches"))
    tab.press("escape")
    wait(1s)
  }
}
