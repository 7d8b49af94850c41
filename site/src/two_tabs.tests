// Two tabs that take turns. same_moment.tests has those that act at once.
import random
import test_tabs { BrowserTab, css, open_tab, wait }
import ./builder_helpers { build_on_copy, keep_draft }
import ./designs { easy_link, link_to, two_hauls }
import ./list_helpers { choose_beach, choose_own }
import ./page_helpers { carry_the_log, moves_left, open_page, press, sterns, win_first_beach }

with test_tabs

fn haul_twice(tab: BrowserTab) {
  for _ in 0..2 { tab.press("1") }
  wait(2s)
}

type Way = first_beach | list | link | keeping_again

test "opening a beach where it's over brings up the game that another tab has begun" {
  set_time_limit(120s)
  way = each(Way.first_beach, :list, :link, :keeping_again)
  first = open_page()
  if way != :first_beach { first.visit(easy_link) }
  win_first_beach(first)
  expect first.is_visible("High and dry")
  second = open_page()
  press(second, "Play it again")
  haul_twice(second)
  match way {
    :first_beach => choose_beach(first, 1)
    :list => choose_own(first, 1)
    :link => first.visit(easy_link)
    :keeping_again => {
      build_on_copy(first, "Easy")
      keep_draft(first, "Ebb", spare_moves: 8)
    }
  }

  second.reload()
  for tab in [first, second] {
    expect moves_left(tab) == if way == :first_beach { "7 moves left" } else { "11 moves left" }
  }
}

test "a tab that's behind catches up when its beach is chosen, and can undo the other's moves" {
  (first, second) = (open_page(), open_page())
  haul_twice(second)
  second.close()
  choose_beach(first, 1)
  expect moves_left(first) == "7 moves left"
  first.click("Undo")
  expect moves_left(first) == "8 moves left"
}

// There are two beaches, which two hauls win. Each has its number as its name and its spare moves.
data Shown { beach: Int, hauls: Int = 0 }

// `kept` has the hauls in each beach's game, and `last` is the beach that a reload returns to.
data Model { kept: List<Int> = [0, 0], last: Int = 1 }

fn Model.open(edit self, beach: Int) -> Shown {
  if @kept[beach] == 2 { @kept[beach] = 0 }
  @last = beach
  Shown { beach, hauls: @kept[beach] }
}

fn Model.move(edit self, edit shown: Shown, hauls: Int) {
  if hauls == shown.hauls { return }
  shown.hauls = hauls
  @kept[shown.beach] = hauls
  @last = shown.beach
}

test "whichever tab opens a beach, it shows the game that was moved last, unless that's over" {
  set_time_limit(240s)
  var rng = random.new(each(0..3)), model = Model {}
  var shown = [Shown { beach: 0 }, Shown { beach: 1 }]
  tabs = [open_page(), open_page()]
  for beach, tab in tabs {
    tab.visit(link_to("{beach}", two_hauls(), spare_moves: beach))
  }

  for _ in 0..50 {
    // The tabs meet on one beach most of the time.
    (at, beach) = (rng.below(2), if rng.chance(0.8) { 0 } else { 1 })
    match rng.below(8) {
      0 | 1 => {
        choose_own(tabs[at], beach + 1)
        shown[at] = model.open(beach)
      }
      2 => {
        tabs[at].visit(link_to("{beach}", two_hauls(), spare_moves: beach))
        shown[at] = model.open(beach)
      }
      3 => {
        tabs[at].reload()
        shown[at] = Shown { beach: model.last, hauls: model.kept[model.last] }
      }
      4 => {
        tabs[at].press("r")
        model.move(edit shown[at], 0)
      }
      else => {
        tabs[at].press("1")
        hauls = min(shown[at].hauls + 1, 2)
        model.move(edit shown[at], hauls)
      }
    }

    for number, tab in tabs {
      expect tab.texts(css(".chooser")) == ["{shown[number].beach}"]
      expect tab.count(css(".pips .spent")) == shown[number].hauls
    }
  }
}

test "choosing a beach finds a move that this tab hasn't heard of" {
  tab = open_page()
  win_first_beach(tab)
  expect tab.is_visible("High and dry")
  tab.store(:local, "game/First Drops", `[{"haul":0}]`, is_heard: false)
  choose_beach(tab, 1)
  expect moves_left(tab) == "8 moves left"
}

test "two tabs add to the same scores, and each keeps its own game" {
  set_time_limit(120s)
  (first, second) = (open_tab("/"), open_tab("/"))
  choose_beach(second, 2)
  win_first_beach(first)
  expect sterns(second) == [1.0, 1.0]
  press(second, "Haul Puffin")
  carry_the_log(second)
  for _ in 0..2 { press(second, "Haul Puffin") }
  carry_the_log(second)
  press(second, "Haul Puffin")
  first.click(css(".chooser"))
  expect first.is_visible("6 of 36 stars")
}

test "two tabs that take turns on different beaches lose neither game" {
  set_time_limit(120s)
  (first, second) = (open_tab("/"), open_tab("/"))
  choose_beach(second, 3)
  for _ in 0..2 {
    for tab in [first, second] { press(tab, "Haul Puffin") }
  }

  first.reload()
  expect first.is_visible("3. Lend a Log") and moves_left(first) == "10 moves left"
  choose_beach(first, 1)
  expect moves_left(first) == "7 moves left"
}
