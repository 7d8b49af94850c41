import random
import ./design { Edit, design_of }
import ./designs { boat, built, lee_shore, log, long_haul, tangle, too_big }
import ./helpers { every_move }
import ./levels { levels }
import ./model { Model, model_of }
import ./random_beaches { random_beach }
import ./rolling { settled }
import ./words { finding }

fn after(change: Edit) -> Text { finding(rate(lee_shore().after(change))) }

test "Lee Shore has par 7, and one edit gives each of the other answers" {
  expect finding(rate(Design.empty())) == "Add a boat that's below the tide mark."
  expect finding(rate(lee_shore())) == "Par 7."
  expect after(:remove(2)) == "Puffin would tip, with no log under her back half."
  expect after(:remove(6)) == "Selkie would tip, with no log under her front half."
  expect after(:remove(3)) == "It can't be won in 15 moves."
  expect after(:place(log(1, 13))) == "A loose log would roll. Lay it against something."
  expect after(:place(log(2, 11))) == "Par 6."
}

test "the first fault is the one that's given, and a safe boat needn't be balanced" {
  expect rate(built(2, [boat(1, 9, 12), log(2, 5)])) == :faulty(:no_boat_in_danger)
  bare = built(2, [boat(1, 9, 12), boat(2, 8, 10), boat(1, 1, 3), log(2, 5)])
  expect rate(bare) == :faulty(:tips(1, :fore))
}

test "15 moves get a par, and 16 don't" {
  expect finding(rate(long_haul(9))) == "Par 15."
  expect shortest_rescue(long_haul(1).beach(), 99)?.size == 16
  expect rate(long_haul(1)) == :faulty(:unwinnable)
}

test "a copy of each of the twelve gets the par that it has" {
  for level in levels {
    expect finding(rate(design_of(level.beach()))) == "Par {level.par}."
  }
}

test "a large search gets its answer, unless it passes the bound" {
  set_time_limit(120s)
  expect rate(tangle()) == :faulty(:unwinnable)
  expect finding(rate(too_big())) == "This beach is too big to check. Try fewer logs."
}

test "the bound at which a beach is too big is the same in any order of placing" {
  set_time_limit(120s)
  design = design_of(levels[each(2, 5, 6, 11)].beach())
  enough = 1000.partition_point(most => rate(design, most: most) == :faulty(:too_big))
  var rng = random.new(enough), pieces = design.pieces
  for _ in 0..10 {
    rng.shuffle(edit pieces)
    expect rate(built(design.lanes, pieces), most: enough - 1) == :faulty(:too_big)
    expect rate(built(design.lanes, pieces), most: enough) is :rated(_)
  }
}

// Tries every move on the slow model, with none of the game's code. It's none if that's too slow.
fn finding_by_model(start: Beach) -> Text? {
  var reached: List<Model> = [model_of(start)], seen = Set<List<(Bool, List<(Int, Int)>)>>()
  for count in 0..=15 {
    if reached.any(model => not model.pieces.any(it => it.is_in_danger())) { return "Par {count}." }
    var next = List<Model>()
    for model in reached {
      if seen.size > 100 { return none }
      for move in every_move(start) {
        moved = model.after(move) else continue
        key = moved.pieces.map(it => (it.is_hull, copy it.squares)).sorted()
        if not seen.has(key) { next.push(moved) }
        seen.add(key)
      }
    }

    reached = next
  }

  "It can't be won in 15 moves."
}

test "a small random beach gets the par that a plain search of the slow model finds" {
  set_time_limit(240s)
  var answers = List<Text>()
  for seed in 0..3000 {
    design = design_of(settled(random_beach(seed))) catch _ { continue }
    if fault_at_rest(design.beach()) is not none { continue }
    expected = finding_by_model(design.beach()) else continue
    expect finding(rate(design)) == expected
    answers.push(expected)
  }

  expect answers.count(it => it.starts_with("Par")) >= 50 and Set.of(answers).size >= 8
}
