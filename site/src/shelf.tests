import ./designs { built, lee_shore, log, post, rated, sparing }
import ./earlier_saves { EarlierShelf }

// Only a list that an earlier version saved ever has a beach taken out of it.
fn without(shelf: Shelf, challenge: Challenge) -> Shelf {
  var earlier = EarlierShelf { beaches: shelf.beaches }
  earlier.remove(challenge)
  Shelf { beaches: earlier.beaches }
}

test "a name has 1 to 24 characters, not all spaces" {
  for name in ["x", " x ", "Åse's <b> & 100% #1?", "⛵".repeat(24), "🌊".repeat(24)] {
    expect Name.of(name) is not none
  }

  for name in ["", "   ", "\u{a0}\u{3000}", "x".repeat(25)] { expect Name.of(name) is none }
}

test "keeping a layout again only renames it, whatever the order of placing" {
  spare_moves = each(0, 4, 8)
  reversed = built(2, lee_shore().pieces.reversed())
  var shelf = Shelf {}
  shelf.keep("Lee Shore", rated(lee_shore()).with_spare_moves(spare_moves))
  shelf.keep("Ebb", rated(reversed).with_spare_moves(spare_moves))
  expect shelf.beaches == [Kept { name: "Ebb", design: lee_shore(), par: 7, spare_moves }]
  expect sparing(spare_moves, reversed).saved_name()
    == sparing(spare_moves, lee_shore()).saved_name()
}

test "a changed layout is a new beach, even with the same name and par" {
  changed = lee_shore().after(each(:place(log(2, 11)), :place(post(1, 1)), :set_lanes(3)))
  var shelf = Shelf {}
  for design in [lee_shore(), changed] { shelf.keep("Ebb", rated(design).with_spare_moves(4)) }
  expect shelf.beaches.map(kept => kept.design) == [lee_shore(), changed]
  expect sparing(4, changed).saved_name() != sparing(4, lee_shore()).saved_name()
  shelf = without(shelf, sparing(4, lee_shore()))
  expect shelf.beaches.map(kept => kept.design) == [changed]
}

test "the same layout with other spare moves is a new beach" {
  var shelf = Shelf {}
  lee = rated(lee_shore())
  for spare_moves in 0..=8 { shelf.keep("Ebb", lee.with_spare_moves(spare_moves)) }
  expect Set.of(shelf.beaches.map(kept => kept.challenge().saved_name())).size == 9
  expect [0, 4, 8].map(spare_moves => shelf.level_for(lee.with_spare_moves(spare_moves))?.limit())
    == [7, 11, 15]
  shelf = without(shelf, sparing(4, lee_shore()))
  expect shelf.beaches.map(kept => kept.spare_moves) == [0, 1, 2, 3, 5, 6, 7, 8]
  expect shelf.level_for(lee.with_spare_moves(4)) is none
}

test "a saved beach can't have more than 8 spare moves, or fewer than none" {
  spare_moves = each(-1, 0, 8, 9)
  text = json.encode(Kept { name: "Ebb", design: lee_shore(), par: 7, spare_moves: 3 })
  forged = text.replace(`"spare_moves":3`, "\"spare_moves\":{spare_moves}")
  expect (json.try_decode<Kept>(forged) is none) == (spare_moves is -1 | 9)
}

// Players' browsers have scores and games under these, so this mustn't change.
test "a beach's saved name is made from its layout and its spare moves" {
  design = built(2, [post(1, 12), log(1, 3, span: 2)])
  expect sparing(4, design).saved_name() == "own:02020100020202010b01"
  expect sparing(7, design).saved_name() == "own:000702020100020202010b01"
}

test "saved beaches follow a shelf's own by their places, and a tie goes by the saved name" {
  kept = List.filled_by(6, at => {
    Kept { name: "{at}", design: lee_shore(), par: 7, spare_moves: at }
  })

  renamed = Kept { ..kept[1], name: "Ebb" }
  var entries = [(kept[5], 3), (kept[3], 2), (renamed, 4), (kept[2], 2), (kept[4], 1)].list()
  if each(false, true) { entries.reverse() }
  saved =
    Map.of(entries, ((it, place)) => (it.challenge().saved_name(), Shelved { kept: it, place }))
  shelf = Shelf { beaches: [kept[1], kept[0]] }.along_with(saved)
  expect shelf.beaches == [renamed, kept[0], kept[4], kept[2], kept[3], kept[5]]
  expect [3, 8].map(spare_moves => place_for(sparing(spare_moves, lee_shore()), saved)) == [2, 5]
}
