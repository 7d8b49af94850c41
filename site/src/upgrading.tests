// What was saved by the version that kept all the beaches in one text.
import test_tabs { css }
import ./builder_helpers { build_on_copy, keep_draft }
import ./designs { easy_link, fair_link, hard_link }
import ./list_helpers { choose_own, delete, listing }
import ./page_helpers { moves_left, open_page }

with test_tabs

// That version wrote these, once Hard had been won and Puffin hauled once on Easy.
const beaches = `{"beaches":[{"name":"Hard","design":{"lanes":1,"pieces":[{"kind":"boat","lane":0,"row":1,"length":4},{"kind":"log","lane":0,"row":2,"length":1},{"kind":"log","lane":0,"row":4,"length":1},{"kind":"log","lane":0,"row":5,"length":1}]},"par":5,"spare_moves":0},{"name":"Easy","design":{"lanes":1,"pieces":[{"kind":"boat","lane":0,"row":1,"length":4},{"kind":"log","lane":0,"row":2,"length":1},{"kind":"log","lane":0,"row":4,"length":1},{"kind":"log","lane":0,"row":5,"length":1}]},"par":5,"spare_moves":8}]}`
const scores = `{"best":{"own:0000010400000104010002010100040101000501":5}}`
const attempt = `{"level":"own:0008010400000104010002010100040101000501","moves":[{"haul":0}],"set_aside":{"own:0000010400000104010002010100040101000501":[{"haul":0},{"haul":0},{"carry":[0,0,9]},{"haul":0},{"haul":0}]}}`

const hard_and_easy: List<(Text, Text?)> = [
  ("beaches", beaches),
  ("scores", scores),
  ("attempt", attempt),
]

test "beaches stay in their order, with their scores and games, until they're deleted" {
  tab = open_page(saved: hard_and_easy)
  expect tab.texts(css(".chooser")) == ["Easy"] and moves_left(tab) == "12 moves left"
  expect listing(tab) == ["Hard", "Best 5, par 5", "Easy", "Par 5", "0 of 36 stars"]
  delete(tab, "Hard")
  tab.reload()
  expect listing(tab) == ["Easy", "Par 5", "0 of 36 stars"]
  tab.visit(hard_link)
  expect tab.is_disabled("Undo")
  expect listing(tab) == ["Easy", "Par 5", "Hard", "Par 5", "0 of 36 stars"]
}

test "a beach that's renamed keeps its place, and a deletion takes both of its names" {
  tab = open_page(saved: hard_and_easy)
  tab.visit(fair_link)
  build_on_copy(tab, "Hard")
  keep_draft(tab, "Gale", spare_moves: 0)
  tab.reload()
  expect listing(tab)
    == ["Gale", "Best 5, par 5", "Easy", "Par 5", "Fair", "Par 5", "0 of 36 stars"]
  delete(tab, "Gale")
  tab.reload()
  expect listing(tab) == ["Easy", "Par 5", "Fair", "Par 5", "0 of 36 stars"]
}

test "a game that's been taken back to its start doesn't return" {
  tab = open_page(saved: hard_and_easy)
  tab.click("Undo")
  choose_own(tab, 1)
  tab.reload()
  tab.visit(easy_link)
  expect moves_left(tab) == "13 moves left"
}

test "a list or a beach that can't be read is left out, and the rest go on" {
  tab = open_page(saved: hard_and_easy)
  tab.visit(fair_link)
  tab.store(:local, "beaches", beaches[..40])
  tab.store(:local, "beach/own:01", "not a beach")
  tab.reload()
  expect listing(tab) == ["Fair", "Par 5", "0 of 36 stars"]
}
