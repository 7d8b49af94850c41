// A browser has no lock on its storage, so two tabs can each save before either has seen the
// other's save. These tests stage that. Each deed is done in a browser of its own, from the same
// start, and then what they all wrote is put together.
import json
import random
import test_tabs { BrowserTab, css, wait }
import ./builder_helpers { build_on_copy, keep_draft }
import ./challenge { Challenge, SpareMoves }
import ./designs { link_to, sparing, two_hauls }
import ./earlier_saves { EarlierGames, EarlierShelf }
import ./list_helpers { choose_beach, choose_own, delete }
import ./page_helpers { moves_left, open_page, saved_texts }
import ./shelf { Kept }

with test_tabs

// Two hauls win each. Those with a number of hauls are kept already, and have had that many.
table Own | spare_moves: SpareMoves | hauls: Int? {
  fresh   | 0                       | 0
  begun   | 1                       | 1
  won     | 2                       | 2
  spare   | 3                       | 1
  sent    | 4                       | none
  another | 5                       | none
  made    | 6                       | none
}

fn Own.challenge(self) -> Challenge { sparing(@spare_moves, two_hauls()) }

type Deed = follow(Own) | choose(Own) | build(Own) | play(Own, keys: Text) | delete(Own) | browse

const deeds: List<Deed> = [
  :follow(:sent), :play(:fresh, "1"), :follow(:fresh), :play(:begun, "1"), :choose(:begun),
  :play(:won, "z z"), :follow(:won), :choose(:won), :delete(:spare), :build(:made), :browse,
  :follow(:another),
]

// Each beach's name, score and game after all of those.
const outcome: List<Text> = [
  "fresh: Par 2, 1 move left", "begun: Best 2, par 2, 3 moves left",
  "won: Best 2, par 2, 3 moves left", "another: Par 2, 7 moves left", "made: Par 2, 8 moves left",
  "sent: Par 2, 6 moves left",
]

fn Deed.run(self, tab: BrowserTab) {
  match self {
    :follow(own) => tab.visit(link_to(own.name, two_hauls(), spare_moves: own.spare_moves))
    :choose(own) => choose_own(tab, Int(own) + 1)
    :build(own) => {
      build_on_copy(tab, "begun")
      keep_draft(tab, own.name, spare_moves: own.spare_moves)
    }
    :play(own, keys) => {
      choose_own(tab, Int(own) + 1)
      for key in keys.words() { tab.press(key) }
    }
    :delete(own) => delete(tab, own.name)
    :browse => choose_beach(tab, 2)
  }
}

// All that a browser has saved, by key.
type Saved = List<(Text, Text?)>

// What has to be written or removed to turn one into the other.
fn writes_between(before: Saved, after: Saved) -> Saved {
  removed = before.filter(((key, _)) => not after.any(it => it.0 == key))
  after.filter(it => not before.has(it)) + removed.map(((key, _)) => (key, none))
}

fn start_by_playing() -> Saved {
  tab = open_page()
  for own in Own.all {
    hauls = own.hauls else continue
    Deed.follow(own).run(tab)
    for _ in 0..hauls { tab.press("1") }
  }

  choose_beach(tab, 1)
  saved_texts(tab)
}

fn start_from_earlier_version() -> Saved {
  var beaches = List<Kept>(), games = EarlierGames { level: "First Drops" }
  for own in Own.all {
    hauls = own.hauls else continue
    beaches.push(Kept { name: own.name, design: two_hauls(), par: 2, spare_moves: own.spare_moves })
    games.set_aside[own.challenge().saved_name()] = List.filled(hauls, :haul(0))
  }

  [
    ("beaches", json.encode(EarlierShelf { beaches })),
    ("attempt", json.encode(games)),
    ("scores", `{"best":{"NAME":2}}`.replace("NAME", Own.won.challenge().saved_name())),
  ]
}

fn look_at_each_beach(tab: BrowserTab) -> List<Text> {
  tab.press("b")
  (names, records) = (tab.texts(css(".own strong")), tab.texts(css(".own .record small")))
  tab.click("Close")
  var seen = List<Text>()
  for at, name in names {
    choose_own(tab, at + 1)
    seen.push("{name}: {records[at]}, {moves_left(tab)}")
  }

  seen
}

test "whatever tabs do at the same moment, none undoes another's work" {
  set_time_limit(240s)
  before = if each(true, false) { start_by_playing() } else { start_from_earlier_version() }
  var writes = List<Saved>(), rng = random.new(1)
  for at, deed in deeds {
    tab = open_page(browser: "deed {at}", saved: before)
    deed.run(tab)
    wait(1s)
    writes.push(writes_between(before, saved_texts(tab)))
    tab.close()
  }

  // An order and its reverse put each deed's writes both before and after each other's.
  for round in 0..4 {
    if round % 2 == 0 { rng.shuffle(edit writes) } else { writes.reverse() }
    together = before + writes.flat_map(it => it)
    seen = look_at_each_beach(open_page(browser: "round {round}", saved: together))

    // Beaches that arrive together can be listed in any order, after those that were there.
    expect seen.first_items(3) + seen[3..].sorted() == outcome
  }
}
