// Keys that are held down, whether or not the focus moves meanwhile.
import random
import test_tabs { BrowserTab, css, open_tab, wait }
import ./builder_helpers { begin_keeping_copy, build_on_copy, keep_draft }
import ./list_helpers { choose_beach }
import ./page_helpers {
  come_to_winning_haul, hold, moves_left, open_page, saved_texts, waste_moves,
}
import ./reading_back { saved_game }

with test_tabs

test "holding Enter on a log only picks it up" {
  tab = open_tab("/")
  tab.focus(css(".handle"))
  hold(tab, "enter", 12)
  expect moves_left(tab) == "9 moves left" and tab.count(css(".lifted")) == 1
}

test "holding Z or Y goes on undoing or redoing" {
  tab = open_tab("/")
  for _ in 0..2 { tab.press("1") }
  hold(tab, "z", 1)
  expect moves_left(tab) == "9 moves left"
  hold(tab, "y", 1)
  expect moves_left(tab) == "7 moves left"
}

test "on anything on the beach, holding any other key does just what one press does" {
  set_time_limit(120s)
  number = each(1, 4, 6, 11)
  (pressed, held) = (open_page(), open_page(browser: "other"))
  for tab in [pressed, held] { choose_beach(tab, number) }
  var rng = random.new(number)
  keys: List<Text> = ["enter", "enter", "space", "space", "1", "2", "3", "h", "r", "escape"]
  for _ in 0..40 {
    nth = 1 + rng.below(pressed.count(css(".plan [role=button]")))
    control = css(".plan [role=button]:nth-child({nth} of [role=button])")
    key = keys[rng.below(keys.size)]
    pressed.press_in(control, key)
    held.focus(control)
    hold(held, key, rng.between(1, 3))
    expect held.screen() == pressed.screen() and saved_game(held) == saved_game(pressed)
  }
}

test "the Enter that wins a beach doesn't go on to the next, however long it's held" {
  tab = open_tab("/")
  come_to_winning_haul(tab)
  tab.focus("Haul Puffin")
  tab.key_down("enter")
  wait(3s)
  expect tab.is_focused("Next beach")
  tab.key_repeat("enter")
  expect tab.is_visible("High and dry")
}

fn come_to_last_haul(tab: BrowserTab, will_win: Bool) {
  if will_win { come_to_winning_haul(tab) } else { waste_moves(tab, 8) }
  tab.focus("Haul Puffin")
}

test "holding Space on the last haul leaves the result showing, and a new press goes on" {
  set_time_limit(120s)
  tab = open_page(browser: "held", is_motion_reduced: each(false, true))
  will_win = each(true, false)
  come_to_last_haul(tab, will_win)
  hold(tab, "space", 5, gap: 500ms)
  expect tab.is_visible(if will_win { "High and dry" } else { "The storm is here" })
  tab.press("space")
  expect tab.is_visible(if will_win { "2. Side by Side" } else { "9 moves left" })
}

// Each is a place from which a key moves the focus to something else that it could press.
type Scene = last_haul | last_carry | result | list | keeping | naming | deleting

fn Scene.set_up(self, tab: BrowserTab) {
  if self is :keeping | :naming | :deleting { build_on_copy(tab, "First Drops") }
  match self {
    :last_haul => come_to_last_haul(tab, true)
    :last_carry => {
      come_to_last_haul(tab, false)
      tab.press_in(css(".handle"), "enter")
    }
    :result => {
      come_to_last_haul(tab, true)
      tab.press("1")
    }
    :list => tab.focus(css(".chooser"))
    :keeping | :naming => {
      tab.press("c")
      wait(1s)
      tab.focus("Keep")
      if self == :naming {
        tab.press("enter")
        tab.type("Name", "Ebb")
        tab.focus("Keep it")
      }
    }
    :deleting => {
      keep_draft(tab, "Ebb")
      tab.press("b")
      tab.press_in("Delete Ebb", "enter")
    }
  }

  wait(1s)
}

test "wherever the focus goes meanwhile, a held key does just what one press does" {
  set_time_limit(240s)
  scene = Scene.all[each(0..Scene.all.size)]
  key = if scene == :deleting { each("escape", "space", "enter") } else { each("space", "enter") }
  (pressed, held) = (
    open_page(browser: "pressed", is_motion_reduced: true),
    open_page(browser: "held", is_motion_reduced: true),
  )
  for tab in [pressed, held] { scene.set_up(tab) }
  before = pressed.screen()
  pressed.press(key)
  hold(held, key, 5, gap: 500ms)
  expect pressed.screen() != before
  expect held.screen() == pressed.screen() and saved_texts(held) == saved_texts(pressed)
}

test "a key that's held while a dialog is opened some other way presses nothing in it" {
  tab = open_page(browser: "held", is_motion_reduced: true)
  key = each("space", "enter")
  tab.focus("Haul Puffin")
  tab.key_down(key)
  tab.click(css(".chooser"))
  tab.key_repeat(key)
  tab.key_up(key)
  expect tab.count(css("dialog")) == 1
}

test "a held Space repeats in a beach's name" {
  tab = open_page()
  begin_keeping_copy(tab, "First Drops")
  tab.press_in("Name", "a")
  hold(tab, "space", 2)
  tab.press("b")
  expect tab.value("Name") == "a   b"
}
