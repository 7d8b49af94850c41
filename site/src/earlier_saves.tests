// What earlier versions of the page saved, oldest first. Players' browsers still have these texts.
import test_tabs { BrowserTab, css, wait }
import ./builder_helpers { build_on_copy, keep_draft }
import ./designs { easy_link, fair_link, hard_link }
import ./list_helpers { choose_beach, choose_own, delete, listing, storms }
import ./page_helpers { carry, follow_hint, moves_left, open_page, press }

with test_tabs

// What players' browsers already call each beach. Renaming a beach mustn't change this list.
const saved_names: List<Text> = [
  "First Drops", "Side by Side", "Lend a Log", "Hand-Me-Downs", "The Mooring Post",
  "Three's Company", "Not Yet", "Nose to Tail", "Parting Ways", "Odd One Out", "Five Logs",
  "All Hands",
]

test "every beach finds the score and the game that were saved for it" {
  set_time_limit(120s)
  number = each(1..=12)
  name = saved_names[number - 1]
  tab = open_page(has_sound: true, saved: [
    ("scores", `{"best":{"NAME":13}}`.replace("NAME", name)),
  ])
  tab.store(:local, "attempt", `{"level":"NAME","moves":[]}`.replace("NAME", name))
  tab.reload()
  expect tab.texts(css(".chooser"))[0].starts_with("{number}. ")
  tab.click(css(".chooser"))
  records = tab.texts(css(".level small"))
  expect records[number - 1].starts_with("Best 13, ")
  expect records.count(record => record.starts_with("Best")) == 1
}

test "a score from when beach 11 was Five Logs is kept, and a worse win doesn't replace it" {
  set_time_limit(120s)
  tab = open_page(saved: [("scores", `{"best":{"Five Logs":12}}`)])
  expect_best_of_12_on_beach_11(tab)
  choose_beach(tab, 11)
  press(tab, "Haul Puffin")

  // Two moves are wasted on taking a log away and bringing it back.
  carry(tab, "lanes 1 to 2, row 1", "lanes 3 to 4, row 1")
  carry(tab, "lanes 3 to 4, row 1", "lanes 1 to 2, row 1")
  for _ in 0..11 { follow_hint(tab) }
  wait(3s)
  expect tab.is_visible("You did it in 14 moves. It can be done in 12.")
  tab.reload()
  expect_best_of_12_on_beach_11(tab)
}

fn expect_best_of_12_on_beach_11(tab: BrowserTab) {
  tab.click(css(".chooser"))
  expect tab.texts(css("li:nth-child(11) :is(strong, small)"))
    == ["11. Six Logs", "Best 12, par 12"]
  expect tab.count(css("li:nth-child(11) .earned")) == 3 and tab.is_visible("3 of 36 stars")
  tab.click("Close")
}

test "a game that was left on Five Logs goes on as Six Logs, and is saved again" {
  tab = open_page(has_sound: true, saved: [
    ("attempt", `{"level":"Five Logs","moves":[{"haul":0}]}`),
  ])
  expect tab.is_visible("11. Six Logs") and moves_left(tab) == "15 moves left"
  press(tab, "Undo")
  expect moves_left(tab) == "16 moves left"
  tab.reload()
  expect tab.is_visible("11. Six Logs") and moves_left(tab) == "16 moves left"
}

test "a game that was saved by an earlier version is set aside like any other" {
  tab = open_page(has_sound: true, saved: [
    ("attempt", `{"level":"Five Logs","moves":[{"haul":0}]}`),
  ])
  choose_beach(tab, 1)
  choose_beach(tab, 11)
  expect moves_left(tab) == "15 moves left"
}

// The version before spare moves wrote these.
const old_beaches = `{"beaches":[{"name":"Old","design":{"lanes":1,"pieces":[{"kind":"boat","lane":0,"row":1,"length":4},{"kind":"log","lane":0,"row":2,"length":1},{"kind":"log","lane":0,"row":4,"length":1},{"kind":"log","lane":0,"row":5,"length":1}]},"par":5}]}`
const old_scores = `{"best":{"own:010400000104010002010100040101000501":5}}`

const old_attempt =
  `{"level":"own:010400000104010002010100040101000501","moves":[{"haul":0}],"set_aside":{}}`

const old_link = "/#beach=AQQAAAEEAQACAQEABAEBAAUBT2xk_xQuoA"

test "a beach from before there was a choice has 4 spare moves, its score, its game and its link" {
  tab = open_page()
  tab.store(:local, "beaches", old_beaches)
  tab.store(:local, "scores", old_scores)
  tab.store(:local, "attempt", old_attempt)
  if each(false, true) { tab.visit(old_link) } else { tab.reload() }
  expect tab.texts(css(".chooser")) == ["Old"] and moves_left(tab) == "8 moves left"
  expect listing(tab) == ["Old", "Best 5, par 5", "0 of 36 stars"]
  expect storms(tab) == ["Storm in 9 moves"]
}

// The last version to keep all the beaches in one text wrote these, once Hard had been won and
// Puffin hauled once on Easy.
const later_beaches = `{"beaches":[{"name":"Hard","design":{"lanes":1,"pieces":[{"kind":"boat","lane":0,"row":1,"length":4},{"kind":"log","lane":0,"row":2,"length":1},{"kind":"log","lane":0,"row":4,"length":1},{"kind":"log","lane":0,"row":5,"length":1}]},"par":5,"spare_moves":0},{"name":"Easy","design":{"lanes":1,"pieces":[{"kind":"boat","lane":0,"row":1,"length":4},{"kind":"log","lane":0,"row":2,"length":1},{"kind":"log","lane":0,"row":4,"length":1},{"kind":"log","lane":0,"row":5,"length":1}]},"par":5,"spare_moves":8}]}`
const later_scores = `{"best":{"own:0000010400000104010002010100040101000501":5}}`
const later_attempt = `{"level":"own:0008010400000104010002010100040101000501","moves":[{"haul":0}],"set_aside":{"own:0000010400000104010002010100040101000501":[{"haul":0},{"haul":0},{"carry":[0,0,9]},{"haul":0},{"haul":0}]}}`

const hard_and_easy: List<(Text, Text?)> = [
  ("beaches", later_beaches),
  ("scores", later_scores),
  ("attempt", later_attempt),
]

test "beaches stay in their order, with their scores and games, until they're deleted" {
  tab = open_page(saved: hard_and_easy)
  expect tab.texts(css(".chooser")) == ["Easy"] and moves_left(tab) == "12 moves left"
  expect listing(tab) == ["Hard", "Best 5, par 5", "Easy", "Par 5", "0 of 36 stars"]
  delete(tab, "Hard")
  tab.reload()
  expect listing(tab) == ["Easy", "Par 5", "0 of 36 stars"]
  tab.visit(hard_link)
  expect tab.is_disabled("Undo")
  expect listing(tab) == ["Easy", "Par 5", "Hard", "Par 5", "0 of 36 stars"]
}

test "a beach that's renamed keeps its place, and a deletion takes both of its names" {
  tab = open_page(saved: hard_and_easy)
  tab.visit(fair_link)
  build_on_copy(tab, "Hard")
  keep_draft(tab, "Gale", spare_moves: 0)
  tab.reload()
  expect listing(tab)
    == ["Gale", "Best 5, par 5", "Easy", "Par 5", "Fair", "Par 5", "0 of 36 stars"]
  delete(tab, "Gale")
  tab.reload()
  expect listing(tab) == ["Easy", "Par 5", "Fair", "Par 5", "0 of 36 stars"]
}

test "a game that's been taken back to its start doesn't return" {
  tab = open_page(saved: hard_and_easy)
  tab.click("Undo")
  choose_own(tab, 1)
  tab.reload()
  tab.visit(easy_link)
  expect moves_left(tab) == "13 moves left"
}

test "a list or a beach that can't be read is left out, and the rest go on" {
  tab = open_page(saved: hard_and_easy)
  tab.visit(fair_link)
  tab.store(:local, "beaches", later_beaches[..40])
  tab.store(:local, "beach/own:01", "not a beach")
  tab.reload()
  expect listing(tab) == ["Fair", "Par 5", "0 of 36 stars"]
}
