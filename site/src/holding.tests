// Keys that are held down while the focus moves.
import test_tabs { BrowserTab, css, wait }
import ./builder_helpers { build_on_copy, keep_draft }
import ./page_helpers { come_to_winning_haul, hold, open_page, saved_texts, waste_moves }

with test_tabs

fn come_to_last_haul(tab: BrowserTab, will_win: Bool) {
  if will_win { come_to_winning_haul(tab) } else { waste_moves(tab, 8) }
  tab.focus("Haul Puffin")
}

test "holding Space on the last haul leaves the result showing, and a new press goes on" {
  set_time_limit(120s)
  tab = open_page(browser: "held", is_motion_reduced: each(false, true))
  will_win = each(true, false)
  come_to_last_haul(tab, will_win)
  hold(tab, "space", 5, gap: 500ms)
  expect tab.is_visible(if will_win { "High and dry" } else { "The storm is here" })
  tab.press("space")
  expect tab.is_visible(if will_win { "2. Side by Side" } else { "9 moves left" })
}

// Each is a place from which a key moves the focus to something else that it could press.
type Scene = last_haul | last_carry | result | list | keeping | naming | deleting

fn Scene.set_up(self, tab: BrowserTab) {
  if self is :keeping | :naming | :deleting { build_on_copy(tab, "First Drops") }
  match self {
    :last_haul => come_to_last_haul(tab, true)
    :last_carry => {
      come_to_last_haul(tab, false)
      tab.press_in(css(".handle"), "enter")
    }
    :result => {
      come_to_last_haul(tab, true)
      tab.press("1")
    }
    :list => tab.focus(css(".chooser"))
    :keeping | :naming => {
      tab.press("c")
      wait(1s)
      tab.focus("Keep")
      if self == :naming {
        tab.press("enter")
        tab.type("Name", "Ebb")
        tab.focus("Keep it")
      }
    }
    :deleting => {
      keep_draft(tab, "Ebb")
      tab.press("b")
      tab.press_in("Delete Ebb", "enter")
    }
  }

  wait(1s)
}

test "wherever the focus goes meanwhile, a held key does just what one press does" {
  set_time_limit(240s)
  scene = Scene.all[each(0..Scene.all.size)]
  key = if scene == :deleting { each("escape", "space", "enter") } else { each("space", "enter") }
  (pressed, held) = (
    open_page(browser: "pressed", is_motion_reduced: true),
    open_page(browser: "held", is_motion_reduced: true),
  )
  for tab in [pressed, held] { scene.set_up(tab) }
  before = pressed.screen()
  pressed.press(key)
  hold(held, key, 5, gap: 500ms)
  expect pressed.screen() != before
  expect held.screen() == pressed.screen() and saved_texts(held) == saved_texts(pressed)
}

test "a key that's held while a dialog is opened some other way presses nothing in it" {
  tab = open_page(browser: "held", is_motion_reduced: true)
  key = each("space", "enter")
  tab.focus("Haul Puffin")
  tab.key_down(key)
  tab.click(css(".chooser"))
  tab.key_repeat(key)
  tab.key_up(key)
  expect tab.count(css("dialog")) == 1
}
