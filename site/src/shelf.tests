import ./designs { built, lee_shore, log, post, rated }

test "a name has 1 to 24 characters, not all spaces" {
  for name in ["x", " x ", "Åse's <b> & 100% #1?", "⛵".repeat(24), "🌊".repeat(24)] {
    expect Name.of(name) is not none
  }

  for name in ["", "   ", "\u{a0}\u{3000}", "x".repeat(25)] { expect Name.of(name) is none }
}

test "keeping a layout again only renames it, whatever the order of placing" {
  reversed = built(2, lee_shore().pieces.reversed())
  var shelf = Shelf {}
  shelf.keep("Lee Shore", rated(lee_shore()))
  shelf.keep("Ebb", rated(reversed))
  expect shelf.beaches == [Kept { name: "Ebb", design: lee_shore(), par: 7 }]
  expect reversed.saved_name() == lee_shore().saved_name()
}

test "a changed layout is a new beach, even with the same name and par" {
  changed = lee_shore().after(each(:place(log(2, 11)), :place(post(1, 1)), :set_lanes(3)))
  var shelf = Shelf {}
  for design in [lee_shore(), changed] { shelf.keep("Ebb", rated(design)) }
  expect shelf.beaches.map(kept => kept.design) == [lee_shore(), changed]
  expect changed.saved_name() != lee_shore().saved_name()
  shelf.remove(lee_shore())
  expect shelf.beaches.map(kept => kept.design) == [changed]
}

// Players' browsers have scores and games under these, so this mustn't change.
test "a beach's saved name is made from its layout" {
  expect built(2, [post(1, 12), log(1, 3, span: 2)]).saved_name() == "own:02020100020202010b01"
}
