import json
import test_tabs { BrowserTab, css, wait }
import ./builder_helpers {
  build, build_on_copy, check_draft, enter_builder, keep, keep_draft, place,
}
import ./design { Design, design_of }
import ./designs { boat, built, lee_shore, link_to, log, long_haul }
import ./earlier_saves { EarlierShelf }
import ./levels { levels }
import ./list_helpers { choose_beach, choose_own, listing }
import ./page_helpers {
  carry, follow_hint, log_rows, moves_left, open_page, position, press, sterns,
}
import ./reading_back { expect_shown }
import ./shelf { Kept, Shelved }

with test_tabs

fn begin_lee_shore(tab: BrowserTab) {
  press(tab, "Haul Puffin")
  carry(tab, "lane 1, row 1", "lane 1, row 12")
}

fn win_lee_shore(tab: BrowserTab) {
  begin_lee_shore(tab)
  for _ in 0..2 { press(tab, "Haul Puffin") }
  carry(tab, "lane 1, row 14", "lane 2, row 11")
  for _ in 0..2 { press(tab, "Haul Selkie") }
}

test "only a draft whose check gave a par can be kept, and only under a fit name" {
  tab = open_page()
  build(tab, lee_shore())
  expect tab.is_disabled("Keep")
  expect check_draft(tab) == "Par 7." and not tab.is_disabled("Keep")
  place(tab, log(1, 13))
  expect tab.is_disabled("Keep")
  expect check_draft(tab).starts_with("A loose log") and tab.is_disabled("Keep")
  tab.click("Undo")
  expect tab.is_disabled("Keep")
  _ = check_draft(tab)
  tab.click("Keep")
  for name in ["", "   ", "x".repeat(25)] {
    tab.type("Name", name)
    press(tab, "Keep it")
    expect tab.is_visible("A name needs 1 to 24 characters, not all spaces.")
  }

  expect tab.stored_keys(:local) == ["draft", "muted"]
}

test "a kept beach plays as the twelve do, and keeping it again only renames it" {
  set_time_limit(120s)
  tab = open_page()
  keep(tab, "Lee Shore", lee_shore())
  expect moves_left(tab) == "11 moves left" and tab.texts(css(".chooser")) == ["Lee Shore"]
  win_lee_shore(tab)
  expect tab.count(css(".ending .earned")) == 3 and tab.is_focused("See all beaches")
  expect listing(tab) == ["Lee Shore", "Best 7, par 7", "0 of 36 stars"]

  press(tab, "Play it again")
  begin_lee_shore(tab)
  left = (sterns(tab), log_rows(tab))
  if each(false, true) { choose_beach(tab, 2) }
  pieces = lee_shore().pieces
  keep(tab, "Ebb", built(2, pieces[..2].reversed() + pieces[2..].reversed()))
  expect listing(tab) == ["Ebb", "Best 7, par 7", "0 of 36 stars"]
  for _ in 0..2 {
    expect moves_left(tab) == "9 moves left" and tab.texts(css(".chooser")) == ["Ebb"]
    expect (sterns(tab), log_rows(tab)) == left and position(tab, "boat", 1).1 == 176.0
    tab.reload()
  }

  tab.click(css(".chooser"))
  tab.click("Build on a copy of Ebb")
  place(tab, log(2, 11))
  keep_draft(tab, "Ebb")
  expect listing(tab) == ["Ebb", "Best 7, par 7", "Ebb", "Par 6", "0 of 36 stars"]
  tab.click(css(".chooser"))
  expect [1, 2].map(n => tab.count(css(".own li:nth-child({n}) .earned"))) == [3, 0]
}

test "following Hint wins a beach of par 15, and one of par 1" {
  set_time_limit(120s)
  (design, par, words) = each(
    (long_haul(9), 15, "15 moves"),
    (built(1, [boat(1, 8, 11), log(1, 9), log(1, 11)]), 1, "1 move"),
  )

  tab = open_page()
  keep(tab, "Mine", design)
  expect moves_left(tab) == "{par + 4} moves left"
  for _ in 0..par { follow_hint(tab) }
  wait(3s)
  expect tab.is_visible("You did it in {words}, and nobody could do it in fewer.")
}

test "a saved par that has been tampered with isn't played to" {
  tab = open_page()
  beaches = [lee_shore(), long_haul(1)].map(design => Kept { name: "Forged", design, par: 2 })
  tab.store(:local, "beaches", json.encode(EarlierShelf { beaches }))
  choose_own(tab, 2)
  expect tab.is_visible("That beach can't be played.") and moves_left(tab) == "9 moves left"
  choose_own(tab, 1)
  expect moves_left(tab) == "11 moves left"
  expect listing(tab)[1] == "Par 7"
}

test "while a large beach is being opened no key moves a boat, and it can be stopped or left" {
  set_time_limit(120s)
  tab = open_page()
  press(tab, "Haul Puffin")
  keep(tab, "Large", design_of(levels[9].beach()))
  tab.reload()
  expect tab.is_visible("Checking the beach…")
  tab.press("1")
  tab.click("Stop")
  wait(1s)
  expect tab.is_visible("1. First Drops") and moves_left(tab) == "8 moves left"
  choose_beach(tab, 1)
  tab.reload()
  expect moves_left(tab) == "8 moves left"
  choose_own(tab, 1)
  choose_beach(tab, 2)
  wait(1s)
  expect tab.is_visible("2. Side by Side")
  choose_own(tab, 1)
  wait(1s)
  expect moves_left(tab) == "15 moves left"
}

test "keeping a beach empties the draft, unless the beach couldn't be saved" {
  is_full = each(false, true)
  tab = open_page()
  build(tab, lee_shore())
  tab.set_storage_full(is_full)
  keep_draft(tab, "Lee Shore")
  expect moves_left(tab) == "11 moves left"
  enter_builder(tab)
  expect_shown(tab, if is_full { lee_shore() } else { Design.empty() })
}

test "a beach that couldn't be saved is saved along with the next, once there's room" {
  tab = open_page()
  build_on_copy(tab, "First Drops")
  tab.set_storage_full(true)
  keep_draft(tab, "Ebb")
  expect tab.count(css(".toasts *", text: "Your changes couldn't be saved on this device.")) > 0
  tab.set_storage_full(false)
  build_on_copy(tab, "Side by Side")
  keep_draft(tab, "Flood")
  tab.reload()
  expect listing(tab) == ["Ebb", "Par 5", "Flood", "Par 6", "0 of 36 stars"]
}

test "if two tabs keep one layout at once in different orders, a game goes by the one that's kept" {
  tab = open_page()
  tab.visit(link_to("Ebb", lee_shore()))
  design = built(2, lee_shore().pieces.reversed())
  theirs = Shelved { kept: Kept { name: "Flood", design, par: 7 }, place: 1 }
  tab.store(:local, "beach/{theirs.kept.challenge().saved_name()}", json.encode(theirs))
  expect_shown(tab, design)
  tab.press("2")
  tab.reload()
  expect tab.texts(css(".chooser")) == ["Flood"] and moves_left(tab) == "10 moves left"
}
