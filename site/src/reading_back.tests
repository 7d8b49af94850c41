// Reads a whole game or layout back from the page and from the browser's storage, and compares it
// with what's expected. The numbers for the drawing are the tests' own, and not geometry.stet's.
import json
import test_tabs { BrowserTab, css }
import ./design { Design }
import ./levels { levels }
import ./model { Model, Piece, model_of }
import ./moves { Move }
import ./page_helpers { log_rows, moves_left, position, sterns }

// A game, as the number of its beach and the moves that have been made.
pub data Played { level: Int, moves: List<Move> = [] }

pub fn Played.model(self) -> Model {
  var model = model_of(levels[@level].beach())
  for move in @moves {
    model = model.after(move) else panic("the model refuses a move that was made")
  }

  model
}

pub fn Played.moves_left(self) -> Int { levels[@level].par + 4 - @moves.size }

pub fn Played.is_won(self) -> Bool { not @model().pieces.any(piece => piece.is_in_danger()) }

pub fn Played.is_over(self) -> Bool { @is_won() or @moves_left() == 0 }

pub fn saved_moves(tab: BrowserTab, name: Str) -> List<Move> {
  text = tab.stored(:local, "game/{name}") else return []
  if tab.stored(:local, "put-away/{name}") == text { return [] }
  json.try_decode<List<Move>>(text) else panic("the saved game can't be read")
}

pub fn saved_game(tab: BrowserTab) -> Played {
  last = tab.stored(:local, "last") else return Played { level: 0 }
  level = levels.find_where(it => json.encode(it.saved_name()) == last) else panic("no such beach")
  Played { level, moves: saved_moves(tab, levels[level].saved_name()) }
}

pub fn saved_best(tab: BrowserTab, level: Int) -> Int? {
  text = try tab.stored(:local, "score/{levels[level].saved_name()}")
  text.to_int() else panic("the score can't be read")
}

// These are right at once, even while things are still moving.
pub fn expect_counted(tab: BrowserTab, played: Played) {
  expect tab.texts(css(".chooser")) == ["{played.level + 1}. {levels[played.level].name}"]
  expect moves_left(tab) == "{played.moves_left().with_noun("move", "moves")} left"
  expect tab.count(css(".pips .spent")) == played.moves.size
  expect tab.count(css(".pips i:not(.spent)")) == played.moves_left()
}

// The y of a piece's middle. A lane is 104 wide, and the middle of all the lanes is at 228.
fn middle_y(piece: Piece, lanes: Int) -> F64 {
  (first, last) = (piece.squares[0].0, piece.squares[piece.squares.size - 1].0)
  228.0 + 52.0 * F64(first + last + 1 - lanes)
}

// Everything has to be at rest.
pub fn expect_drawn(tab: BrowserTab, played: Played) {
  model = played.model()
  (hulls, logs) = (model.pieces.filter(it => it.is_hull), model.pieces.filter(it => not it.is_hull))
  expect sterns(tab) == hulls.map(hull => F64(hull.lowest_row()))
  expect log_rows(tab) == logs.map(log => F64(log.lowest_row()))
  for i, hull in hulls {
    expect position(tab, "boat", i + 1).1 == middle_y(hull, model.lanes)
  }

  for i, log in logs {
    expect position(tab, "log", i + 1).1 == middle_y(log, model.lanes)
    expect tab.attribute(css(".log:nth-child({i + 1} of .log) .bark"), "height")
      == "{104 * log.squares.size - 16}"
    is_pinned = hulls.any(hull => hull.is_in_danger() and hull.touches(log))
    expect tab.count(css("#log-{i}")) == if is_pinned or played.is_over() { 0 } else { 1 }
  }

  expect_ending(tab, played)
}

fn expect_ending(tab: BrowserTab, played: Played) {
  headings = tab.texts(css(".ending h2"))
  if played.is_won() {
    expect headings == ["High and dry"]
    expect tab.texts(css(".ending p"))[0].starts_with("You did it in {played.moves.size} moves")
    expect tab.count(css(".ending .earned")) == [1, 1, 2, 2, 3][played.moves_left()]
  } else if played.is_over() {
    expect headings == ["The storm is here"]
    expect tab.count(css(".adrift")) == played.model().pieces.count(piece => piece.is_in_danger())
  } else {
    expect headings.is_empty()
  }
}

// Compares the drawing with a design, in the builder or in a game that's at its start.
pub fn expect_shown(tab: BrowserTab, design: Design) {
  expect tab.count(css(".plan .lane")) == design.lanes
  expect tab.count(css(".plan :is(.boat, .log, .post)")) == design.pieces.size
  for at, piece in design.pieces {
    name = piece.kind.name
    nth = design.pieces[..=at].count(it => it.kind == piece.kind)
    drawn = ".{name}:nth-child({nth} of .{name})"
    (x, y) = (150.0 + 56.0 * F64(piece.row), 228.0 + 52.0 * F64(2 * piece.lane - design.lanes))
    match piece.kind {
      :boat => {
        expect position(tab, name, nth) == (x, y + 52.0)
        expect tab.texts(css("{drawn} .name"))
          == [["Puffin", "Selkie", "Marigold", "Tern"][nth - 1]]
        expect tab.attribute(css("{drawn} g:has(> .mast)"), "transform")
          == "translate({28 * piece.length} 0)"
      }
      :log => {
        expect position(tab, name, nth) == (x + 28.0, y + 52.0 * F64(piece.length))
        expect tab.attribute(css("{drawn} .bark"), "height") == "{104 * piece.length - 16}"
      }
      :post => expect position(tab, name, nth) == (x + 28.0, y)
    }
  }
}
