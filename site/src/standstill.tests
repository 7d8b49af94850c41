import test_tabs { BrowserTab, css, open_tab }
import ./page_helpers { carry, choose_beach, moves_left, press, status }

with test_tabs

const sentence = "Nothing can be moved. Take back a move, or restart."

// The line under the status.
fn advice(tab: BrowserTab) -> Text { tab.texts(css(".advice")).join(" ") }

// Sound would move these tests to Chromium, which takes much longer.
fn open_muted(beach_number: Int) -> BrowserTab {
  tab = open_tab("/")
  tab.click("Mute")
  choose_beach(tab, beach_number)
  tab
}

fn stall_on_beach_7() -> BrowserTab {
  tab = open_muted(7)
  press(tab, "Haul Puffin")
  carry(tab, "lane 2, row 1", "lane 1, row 9")
  press(tab, "Haul Puffin")
  tab
}

test "the page says when nothing can be moved, and the status and hints work as ever" {
  set_time_limit(120s)
  tab = stall_on_beach_7()
  expect moves_left(tab) == "9 moves left" and advice(tab) == sentence
  press(tab, "Haul Puffin")
  expect status(tab) == "Selkie would tip, with no log under her front half."
  expect advice(tab) == sentence
  press(tab, "Hint")
  expect status(tab) == "It can't be done from here in time. Take back 3 moves."
  expect advice(tab) == sentence
}
