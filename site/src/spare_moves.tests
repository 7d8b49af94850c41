import test_tabs { BrowserTab, css }
import ./builder_helpers { begin_keeping_copy, build_on_copy, keep, keep_draft, keep_first_drops }
import ./designs { boat, built, log }
import ./list_helpers { choose_beach, choose_own, delete, listing, storms }
import ./page_helpers { carry, moves_left, open_page, press, status, waste_moves, win_first_beach }

with test_tabs

fn carry_between(tab: BrowserTab, from: Int, to: Int) {
  carry(tab, "lane 1, row {from}", "lane 1, row {to}")
}

// Wins a copy of beach 1, and returns the stars. Each detour wastes two moves.
fn stars_after(tab: BrowserTab, detours: Int) -> Int {
  waste_moves(tab, 2 * detours)
  win_first_beach(tab)
  expect tab.is_visible("High and dry")
  tab.count(css(".ending .earned"))
}

fn renaming(tab: BrowserTab) -> List<Text> { tab.texts(css("dialog [aria-live] p")) }

test "spare moves are chosen from 0 to 8, by the keyboard alone, and the last move can still win" {
  set_time_limit(120s)
  tab = open_page()
  begin_keeping_copy(tab, "First Drops")
  expect tab.value("Spare moves") == "4"
  expect tab.texts(css("dialog option")) == ["0", "1", "2", "3", "4", "5", "6", "7", "8"]
  tab.type("Name", "Squall")
  tab.press("tab")
  expect tab.is_focused("Spare moves")

  // 2 and Z are the builder's keys too.
  for key in each("up up up up", "2 z up up").words() { tab.press(key) }
  for key in ["tab", "tab", "enter"] { tab.press(key) }
  expect moves_left(tab) == "5 moves left"
  expect listing(tab) == ["Squall", "Par 5", "0 of 36 stars"]
  expect storms(tab) == ["Storm in 5 moves"]
  expect stars_after(tab, 0) == 3
}

test "Hint, a reload and the storm all go by the beach's limit" {
  set_time_limit(120s)
  tab = open_page()
  keep_first_drops(tab, "Squall", spare_moves: 0)
  carry_between(tab, 6, 1)
  tab.click("Hint")
  expect status(tab) == "It can't be done from here in time. Take back 1 move."
  tab.reload()
  expect moves_left(tab) == "4 moves left"
  for (from, to) in [(1, 6), (6, 1), (1, 6), (6, 1)] {
    expect not tab.is_visible("The storm is here")
    carry_between(tab, from, to)
  }

  expect tab.is_visible("The storm is here")
}

test "with 8 spare moves, six wasted moves earn one star and four earn two" {
  set_time_limit(120s)
  tab = open_page()
  keep_first_drops(tab, "Gentle", spare_moves: 8)
  expect moves_left(tab) == "13 moves left"
  expect stars_after(tab, 3) == 1
  expect listing(tab) == ["Gentle", "Best 11, par 5", "0 of 36 stars"]
  press(tab, "Play it again")
  expect stars_after(tab, 2) == 2
  expect listing(tab) == ["Gentle", "Best 9, par 5", "0 of 36 stars"]
  expect storms(tab) == ["Storm in 13 moves"]
  tab.click(css(".chooser"))
  expect tab.count(css(".own .earned")) == 2
}

test "half of the spare moves is rounded down, and beach 1 still has 4" {
  set_time_limit(120s)
  (spare_moves, stars) = each((3, 1), (5, 2))
  tab = open_page()
  keep_first_drops(tab, "Mine", spare_moves: spare_moves)
  expect stars_after(tab, 1) == stars
  choose_beach(tab, 1)
  expect moves_left(tab) == "9 moves left" and stars_after(tab, 1) == 2
}

test "keeping a layout again only renames it if the spare moves are the same too" {
  set_time_limit(120s)
  tab = open_page()
  build_on_copy(tab, "Side by Side")
  keep_draft(tab, "Calm", spare_moves: 6)
  begin_keeping_copy(tab, "Side by Side")
  expect tab.value("Spare moves") == "4"
  tab.type("Name", "Gale")
  tab.type("Spare moves", "1")
  expect renaming(tab) == []
  tab.click("Keep it")
  expect listing(tab) == ["Calm", "Par 6", "Gale", "Par 6", "0 of 36 stars"]
  expect storms(tab) == ["Storm in 12 moves", "Storm in 7 moves"]

  begin_keeping_copy(tab, "Side by Side")
  tab.type("Name", "Breeze")
  expect renaming(tab) == []
  tab.type("Spare moves", "6")
  expect renaming(tab) == ["You already have it, as Calm, so this only renames it."]
  tab.click("Keep it")
  expect listing(tab) == ["Breeze", "Par 6", "Gale", "Par 6", "0 of 36 stars"]
}

test "the choice starts at 4 on a copy of a hard beach, and after Cancel" {
  tab = open_page()
  keep_first_drops(tab, "Squall", spare_moves: 0)
  begin_keeping_copy(tab, "Squall")
  expect tab.value("Spare moves") == "4"
  tab.type("Spare moves", "7")
  tab.click("Cancel")
  tab.click("Keep")
  expect tab.value("Spare moves") == "4"
}

test "a beach can have a limit of one move" {
  tab = open_page()
  keep(tab, "Brief", built(1, [boat(1, 7, 10), log(1, 8), log(1, 10)]), spare_moves: 0)
  expect moves_left(tab) == "1 move left" and storms(tab) == ["Storm in 1 move"]
  press(tab, "Haul Puffin")
  expect tab.count(css(".ending .earned")) == 3
}

test "two tabs play an easy and a hard beach of one layout, and neither disturbs the other" {
  set_time_limit(120s)
  (first, second) = (open_page(), open_page())
  keep_first_drops(first, "Easy", spare_moves: 8)
  keep_first_drops(second, "Hard", spare_moves: 0)
  press(first, "Haul Puffin")
  expect stars_after(second, 0) == 3
  expect listing(first) == ["Easy", "Par 5", "Hard", "Best 5, par 5", "0 of 36 stars"]
  first.click(css(".chooser"))
  expect first.texts(css("[aria-current=true] strong")) == ["Easy"]
  first.click("Close")
  delete(first, "Hard")
  expect first.texts(css(".chooser")) == ["Easy"] and second.is_visible("1. First Drops")
  choose_own(second, 1)
  expect moves_left(second) == "12 moves left"
}

test "the help tells of the choice" {
  tab = open_page()
  tab.click("How to play")
  expect tab.has_text(css(".help"), "4 spare moves, and you choose from 0 to 8 when you keep one")
}
