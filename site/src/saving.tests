import test_tabs { BrowserTab, css, open_tab, wait }
import ./list_helpers { choose_beach }
import ./page_helpers {
  carry, carry_the_log, follow_hint, log_rows, moves_left, open_page, press, sterns,
  win_first_beach,
}

with test_tabs

test "a game is still there after a reload, and can still be undone" {
  tab = open_tab("/")
  choose_beach(tab, 2)
  press(tab, "Haul Selkie")
  tab.reload()
  expect tab.is_visible("2. Side by Side") and moves_left(tab) == "9 moves left"
  expect sterns(tab) == [3.0, 3.0] and log_rows(tab) == [0.0, 4.0, 6.0]
  press(tab, "Undo")
  tab.reload()
  expect sterns(tab) == [1.0, 1.0] and tab.is_disabled("Undo")
}

test "the list shows each beach's best game, which a worse one doesn't replace" {
  set_time_limit(120s)
  tab = open_tab("/")
  win_first_beach(tab)
  press(tab, "Play it again")
  for _ in 0..2 { carry_the_log(tab) }
  win_first_beach(tab)
  tab.reload()
  tab.click(css(".chooser"))
  expect tab.texts(css(".level small")).first_items(3) == ["Best 5, par 5", "Par 6", "Par 8"]
  expect tab.is_visible("3 of 36 stars") and tab.count(css(".level .earned")) == 3
}

test "two tabs add to the same scores, and each keeps its own game" {
  set_time_limit(120s)
  (first, second) = (open_tab("/"), open_tab("/"))
  choose_beach(second, 2)
  win_first_beach(first)
  expect sterns(second) == [1.0, 1.0]
  press(second, "Haul Puffin")
  carry_the_log(second)
  for _ in 0..2 { press(second, "Haul Puffin") }
  carry_the_log(second)
  press(second, "Haul Puffin")
  first.click(css(".chooser"))
  expect first.is_visible("6 of 36 stars")
}

test "choosing the beach that's being played doesn't restart it" {
  tab = open_tab("/")
  press(tab, "Haul Puffin")
  choose_beach(tab, 1)
  expect sterns(tab) == [3.0] and tab.count(css("dialog")) == 0
}

test "changing beach in the middle of a haul shows the new one at rest" {
  tab = open_tab("/")
  choose_beach(tab, 12)
  tab.click("Haul Tern")
  choose_beach(tab, 1)
  expect sterns(tab) == [1.0] and log_rows(tab) == [2.0, 4.0, 5.0]
}

test "a saved game that has been tampered with goes only as far as the rules allow" {
  tab = open_tab("/")
  press(tab, "Haul Puffin")
  key = "game/First Drops"
  saved = tab.stored(:local, key) else panic("nothing was saved")
  one_haul = saved.cut('[').1?.cut(']').0 else panic("no moves were saved")
  tab.store(:local, key, saved.replace(one_haul, List.filled(4, Text(one_haul)).join(",")))
  tab.reload()
  expect sterns(tab) == [5.0] and moves_left(tab) == "7 moves left"
  tab.store(:local, key, "not a game")
  tab.reload()
  expect sterns(tab) == [1.0]
}

test "muting is remembered" {
  tab = open_tab("/")
  expect tab.attribute("Mute", "aria-pressed") == "false"
  tab.click("Mute")
  tab.reload()
  expect tab.attribute("Mute", "aria-pressed") == "true"
}

// What players' browsers already call each beach. Renaming a beach mustn't change this list.
const saved_names: List<Text> = [
  "First Drops", "Side by Side", "Lend a Log", "Hand-Me-Downs", "The Mooring Post",
  "Three's Company", "Not Yet", "Nose to Tail", "Parting Ways", "Odd One Out", "Five Logs",
  "All Hands",
]

test "every beach finds the score and the game that were saved for it" {
  set_time_limit(120s)
  number = each(1..=12)
  name = saved_names[number - 1]
  tab = open_page(has_sound: true, saved: [
    ("scores", `{"best":{"NAME":13}}`.replace("NAME", name)),
  ])
  tab.store(:local, "attempt", `{"level":"NAME","moves":[]}`.replace("NAME", name))
  tab.reload()
  expect tab.texts(css(".chooser"))[0].starts_with("{number}. ")
  tab.click(css(".chooser"))
  records = tab.texts(css(".level small"))
  expect records[number - 1].starts_with("Best 13, ")
  expect records.count(record => record.starts_with("Best")) == 1
}

test "a score from when beach 11 was Five Logs is kept, and a worse win doesn't replace it" {
  set_time_limit(120s)
  tab = open_page(saved: [("scores", `{"best":{"Five Logs":12}}`)])
  expect_best_of_12_on_beach_11(tab)
  choose_beach(tab, 11)
  press(tab, "Haul Puffin")

  // Two moves are wasted on taking a log away and bringing it back.
  carry(tab, "lanes 1 to 2, row 1", "lanes 3 to 4, row 1")
  carry(tab, "lanes 3 to 4, row 1", "lanes 1 to 2, row 1")
  for _ in 0..11 { follow_hint(tab) }
  wait(3s)
  expect tab.is_visible("You did it in 14 moves. It can be done in 12.")
  tab.reload()
  expect_best_of_12_on_beach_11(tab)
}

fn expect_best_of_12_on_beach_11(tab: BrowserTab) {
  tab.click(css(".chooser"))
  expect tab.texts(css("li:nth-child(11) :is(strong, small)"))
    == ["11. Six Logs", "Best 12, par 12"]
  expect tab.count(css("li:nth-child(11) .earned")) == 3 and tab.is_visible("3 of 36 stars")
  tab.click("Close")
}

test "a game that was left on Five Logs goes on as Six Logs, and is saved again" {
  tab = open_page(has_sound: true, saved: [
    ("attempt", `{"level":"Five Logs","moves":[{"haul":0}]}`),
  ])
  expect tab.is_visible("11. Six Logs") and moves_left(tab) == "15 moves left"
  press(tab, "Undo")
  expect moves_left(tab) == "16 moves left"
  tab.reload()
  expect tab.is_visible("11. Six Logs") and moves_left(tab) == "16 moves left"
}

test "a game is still there after a look at another beach, and can still be undone" {
  tab = open_tab("/")
  for _ in 0..2 { press(tab, "Haul Puffin") }
  choose_beach(tab, 2)
  tab.reload()
  choose_beach(tab, 1)
  expect moves_left(tab) == "7 moves left" and sterns(tab) == [5.0]
  press(tab, "Undo")
  expect sterns(tab) == [3.0]
}

test "two tabs that take turns on different beaches lose neither game" {
  set_time_limit(120s)
  (first, second) = (open_tab("/"), open_tab("/"))
  choose_beach(second, 3)
  for _ in 0..2 {
    for tab in [first, second] { press(tab, "Haul Puffin") }
  }

  first.reload()
  expect first.is_visible("3. Lend a Log") and moves_left(first) == "10 moves left"
  choose_beach(first, 1)
  expect moves_left(first) == "7 moves left"
}

test "a game that was saved by an earlier version is set aside like any other" {
  tab = open_page(has_sound: true, saved: [
    ("attempt", `{"level":"Five Logs","moves":[{"haul":0}]}`),
  ])
  choose_beach(tab, 1)
  choose_beach(tab, 11)
  expect moves_left(tab) == "15 moves left"
}

test "a beach whose game is over starts afresh, and Undo brings that game back" {
  set_time_limit(120s)
  tab = open_page()
  win_first_beach(tab)
  press(tab, "Next beach")
  choose_beach(tab, 1)
  expect moves_left(tab) == "9 moves left"
  press(tab, "Undo")
  expect tab.is_visible("High and dry")
}

test "with storage full, the page says so, and beaches can still be changed and played" {
  tab = open_page()
  tab.set_storage_full(true)
  press(tab, "Haul Puffin")
  expect tab.is_visible("Your changes couldn't be saved on this device.")
  choose_beach(tab, 2)
  press(tab, "Haul Puffin")
  expect sterns(tab) == [3.0, 3.0]
  choose_beach(tab, 1)
  expect sterns(tab) == [3.0]
}
