// Keeps, opens, plays and deletes beaches at random, and compares what's saved with a model.
import random
import test_tabs { BrowserTab, wait }
import ./builder_helpers { keep }
import ./challenge { Challenge, SpareMoves }
import ./designs { built, link_to, sparing, two_hauls }
import ./levels { levels }
import ./list_helpers { choose_beach, choose_own, delete, listing, storms }
import ./page_helpers { moves_left, open_page }
import ./reading_back { saved_moves }

with test_tabs

// Beach 0 stands for the first of the twelve. The others are your own, and two hauls win each.
data Model {
  open: Int = 0,
  kept: List<Int> = [],
  names: List<Text> = List.filled(6, ""),
  hauls: List<Int> = List.filled(6, 0),
  is_won: List<Bool> = List.filled(6, false),
}

// Beaches 1, 4 and 5 differ only in their spare moves.
const lanes: List<Int> = [1, 1, 2, 3, 1, 1]
const spare_moves: List<SpareMoves> = [4, 4, 4, 4, 0, 8]

fn challenge(beach: Int) -> Challenge {
  sparing(spare_moves[beach], two_hauls(lanes: lanes[beach]))
}

fn limit(beach: Int) -> Int {
  (if beach == 0 { 5 } else { 2 }) + spare_moves[beach]
}

fn Model.choose(edit self, beach: Int) {
  @open = beach
  if beach > 0 and @hauls[beach] == 2 { @hauls[beach] = 0 }
}

fn Model.keep(edit self, beach: Int, name: Str) {
  if not @kept.has(beach) { @kept.push(beach) }
  @names[beach] = name
  @choose(beach)
}

fn Model.delete(edit self, beach: Int) {
  @kept.retain(it => it != beach)
  @hauls[beach] = 0
  @is_won[beach] = false
  if @open == beach { @open = 0 }
}

// On beach 1 a third haul would tip the boat.
fn Model.haul(edit self) {
  @hauls[@open] = min(@hauls[@open] + 1, 2)
  if @open > 0 and @hauls[@open] == 2 { @is_won[@open] = true }
}

fn Model.expect_agrees(self, tab: BrowserTab) {
  left = limit(@open) - @hauls[@open]
  expect moves_left(tab) == if left == 1 { "1 move left" } else { "{left} moves left" }
  var listed = List<Text>()
  for beach in @kept {
    listed.extend([@names[beach], if @is_won[beach] { "Best 2, par 2" } else { "Par 2" }])
  }

  expect listing(tab) == listed + ["2 of 36 stars"]
  expect storms(tab) == @kept.map(beach => "Storm in {limit(beach)} moves")
  for beach, count in @hauls {
    name = if beach == 0 { "First Drops" } else { challenge(beach).saved_name() }
    expect saved_moves(tab, name).size == count
  }
}

test "whatever is done with one beach, every other keeps its score and its game" {
  set_time_limit(240s)
  var rng = random.new(each(0..3)), model = Model {}
  tab = open_page()
  tab.store(:local, "scores", `{"best":{"First Drops":6}}`)
  choose_beach(tab, 1)
  for turn in 0..40 {
    (beach, name) = (rng.between(1, 5), "Turn {turn}")
    var pieces = two_hauls(lanes: lanes[beach]).pieces
    rng.shuffle(edit pieces)
    shuffled = built(lanes[beach], pieces)
    match rng.below(9) {
      0 => {
        keep(tab, name, shuffled, spare_moves: spare_moves[beach])
        model.keep(beach, name)
      }
      1 => {
        tab.visit(link_to(name, shuffled, spare_moves: spare_moves[beach]))
        model.keep(beach, if model.kept.has(beach) { copy model.names[beach] } else { name })
      }
      2 => if model.kept.has(beach) {
        delete(tab, model.names[beach])
        model.delete(beach)
      }
      3 => if model.kept.find(beach) is some(at) {
        choose_own(tab, at + 1)
        model.choose(beach)
      } else {
        choose_beach(tab, 1)
        model.choose(0)
      }
      4 => tab.reload()
      else => {
        tab.press("1")
        model.haul()
      }
    }

    wait(2s)
    model.expect_agrees(tab)
  }
}

test "none of the twelve is saved under a name that one of your own could have" {
  expect challenge(1).saved_name().starts_with("own:")
  expect not levels.any(level => level.saved_name().starts_with("own:"))
}
