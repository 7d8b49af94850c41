import test_tabs { css }
import ./builder_helpers { keep, keep_first_drops }
import ./designs { lee_shore }
import ./list_helpers { choose_own, delete, listing }
import ./page_helpers { moves_left, open_page, press, saved_texts, win_first_beach }

with test_tabs

test "a copy of beach 1 shares nothing with it, even by the same name" {
  set_time_limit(120s)
  tab = open_page()
  press(tab, "Haul Puffin")
  keep_first_drops(tab, "First Drops")
  expect moves_left(tab) == "9 moves left"
  win_first_beach(tab)
  expect listing(tab) == ["First Drops", "Best 5, par 5", "0 of 36 stars"]
  delete(tab, "First Drops")
  for _ in 0..2 {
    expect tab.is_visible("1. First Drops") and moves_left(tab) == "8 moves left"
    tab.reload()
  }

  keep_first_drops(tab, "First Drops")
  expect listing(tab) == ["First Drops", "Par 5", "0 of 36 stars"] and tab.is_disabled("Undo")
}

test "deleting asks first" {
  tab = open_page()
  keep_first_drops(tab, "First Drops")
  before = saved_texts(tab)
  tab.click(css(".chooser"))
  tab.click("Delete First Drops")
  expect tab.is_visible("Delete First Drops?")
  tab.click("Cancel")
  expect saved_texts(tab) == before and tab.count(css(".own li")) == 1
}

test "beach 1's game isn't restarted when a deletion opens it, even if it's over" {
  set_time_limit(120s)
  tab = open_page()
  win_first_beach(tab)
  keep_first_drops(tab, "First Drops")
  delete(tab, "First Drops")
  tab.reload()
  expect tab.is_visible("High and dry") and listing(tab) == ["3 of 36 stars"]
}

test "a tab follows another's renaming or deleting of the beach that it has open" {
  set_time_limit(120s)
  (first, second) = (open_page(), open_page())
  keep(first, "Lee Shore", lee_shore())
  choose_own(second, 1)
  press(second, "Haul Puffin")
  keep(first, "Ebb", lee_shore())
  expect second.texts(css(".chooser")) == ["Ebb"]
  second.reload()
  expect moves_left(second) == "10 moves left"
  delete(first, "Ebb")
  expect second.texts(css(".chooser")) == ["1. First Drops"]
}
