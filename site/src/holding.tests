// Keys that are held down while the focus moves.
import test_tabs { BrowserTab, open_blank_tab, wait }
import ./page_helpers { carry }

with test_tabs

fn open_browser(name: Str, is_reduced: Bool) -> BrowserTab {
  tab = open_blank_tab(browser: name)
  tab.set_reduced_motion(is_reduced)
  tab.set_frame_rate(3)
  tab.store(:local, "muted", "true")
  tab.visit("/")
  tab
}

fn hold(tab: BrowserTab, key: Str) {
  tab.key_down(key)
  for _ in 0..5 {
    wait(500ms)
    tab.key_repeat(key)
  }

  tab.key_up(key)
}

fn come_to_last_haul(tab: BrowserTab, will_win: Bool) {
  if will_win {
    for _ in 0..2 { tab.press("1") }
    carry(tab, "lane 1, row 1", "lane 1, row 10")
    tab.press("1")
  } else {
    for _ in 0..4 {
      carry(tab, "lane 1, row 6", "lane 1, row 1")
      carry(tab, "lane 1, row 1", "lane 1, row 6")
    }
  }

  tab.focus("Haul Puffin")
}

test "holding Space on the last haul leaves the result showing, and a new press goes on" {
  set_time_limit(120s)
  tab = open_browser("held", each(false, true))
  will_win = each(true, false)
  come_to_last_haul(tab, will_win)
  hold(tab, "space")
  expect tab.is_visible(if will_win { "High and dry" } else { "The storm is here" })
  tab.press("space")
  expect tab.is_visible(if will_win { "2. Side by Side" } else { "9 moves left" })
}
