// Opens the page, plays the game on it, and reads back what it shows.
import test_tabs { BrowserTab, css, open_blank_tab, wait }

// Opens the page in a new tab, once `saved` is in its browser's storage. Few frames make a test
// quick, and so does silence, since sound would move it to Chromium.
pub fn open_page(
  browser: Str = "tab",
  window: (Int, Int)? = none,
  is_touch: Bool = false,
  is_motion_reduced: Bool = false,
  has_sound: Bool = false,
  saved: List<(Text, Text?)> = [],
) -> BrowserTab {
  tab = open_blank_tab(browser: browser)
  if window is some((width, height)) { tab.resize(width, height) }
  if is_touch { tab.add_touch_screen() }
  if is_motion_reduced { tab.set_reduced_motion(true) }
  tab.set_frame_rate(3)
  if not has_sound { tab.store(:local, "muted", "true") }
  for (key, text) in saved { tab.store(:local, key, text) }
  tab.visit("/")
  tab
}

// Everything that the browser has saved, with its key.
pub fn saved_texts(tab: BrowserTab) -> List<(Text, Text?)> {
  tab.stored_keys(:local).map(key => (key, tab.stored(:local, key)))
}

// The x and y of the nth piece that matches, counting from 1.
pub fn position(tab: BrowserTab, kind: Str, number: Int, within: Str = "") -> (F64, F64) {
  target = css("{within} .{kind}:nth-child({number} of .{kind})")
  transform = tab.attribute(target, "transform") else panic("it has no transform")
  numbers = transform.replace("translate(", "").replace(")", "").words().list()
  (numbers[0].to_float() else panic("no x"), numbers[1].to_float() else panic("no y"))
}

// These read the drawing back as rows. Row 0 starts at x = 150, and a row is 56 long.
pub fn sterns(tab: BrowserTab) -> List<F64> {
  List.filled_by(tab.count(css(".boat")), i => (position(tab, "boat", i + 1).0 - 150.0) / 56.0)
}

pub fn log_rows(tab: BrowserTab) -> List<F64> {
  List.filled_by(tab.count(css(".log")), i => (position(tab, "log", i + 1).0 - 178.0) / 56.0)
}

pub fn status(tab: BrowserTab) -> Text { tab.texts(css("footer [role=status]")).join("") }

// The line under the status.
pub fn advice(tab: BrowserTab) -> Text { tab.texts(css(".advice")).join(" ") }

// Presses something, and waits for everything to stop rolling. Few frames make that quick.
pub fn press(tab: BrowserTab, target: Str) {
  tab.set_frame_rate(3)
  tab.click(target)
  wait(2s)
}

// `gap` is the time before each repeat.
pub fn hold(tab: BrowserTab, key: Str, repeats: Int, gap: Duration = 0s) {
  tab.key_down(key)
  for _ in 0..repeats {
    wait(gap)
    tab.key_repeat(key)
  }

  tab.key_up(key)
}

// Points at the middle of the lanes, this many rows from the water.
pub fn point_at_row(tab: BrowserTab, row: F64) {
  tab.point_at(css(".plan"), 150.0 + 56.0 * row, 228.0)
}

pub fn moves_left(tab: BrowserTab) -> Text { tab.texts(css(".moves-left")).join("") }

// Each place is the end of a label, such as "lane 2, row 1".
pub fn carry(tab: BrowserTab, from: Str, to: Str) {
  tab.press_in("Pick up the log in {from}", "enter")
  tab.press_in(css(".destination[aria-label$=' in {to}']"), "enter")
  wait(2s)
}

// Carries the only loose log to the only place that it can go.
pub fn carry_the_log(tab: BrowserTab) {
  tab.click(css(".handle"))
  press(tab, css(".destination"))
}

// These three are for beach 1 or a copy of it, with the log in row 6 where it starts.
pub fn come_to_winning_haul(tab: BrowserTab) {
  for _ in 0..2 { press(tab, "Haul Puffin") }
  carry_the_log(tab)
  press(tab, "Haul Puffin")
}

pub fn win_first_beach(tab: BrowserTab) {
  come_to_winning_haul(tab)
  press(tab, "Haul Puffin")
}

// Carries that log to the water and back, over and over.
pub fn waste_moves(tab: BrowserTab, count: Int) {
  for turn in 0..count {
    (from, to) = if turn % 2 == 0 { (6, 1) } else { (1, 6) }
    carry(tab, "lane 1, row {from}", "lane 1, row {to}")
  }
}

// The hint's words are the labels of the controls to press.
pub fn follow_hint(tab: BrowserTab) {
  tab.click("Hint")
  wait(100ms)
  for sentence in status(tab).replace("Take", "Pick up").split('.') {
    if not sentence.is_blank() { tab.press_in(sentence.trim(), "enter") }
  }
}
