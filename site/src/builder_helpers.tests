import test_tabs { BrowserTab, css, wait }
import ./design { Design, Piece }
import ./page_helpers { carry, position, press, status }

pub fn enter_builder(tab: BrowserTab) {
  tab.click(css(".chooser"))
  tab.click("Build a beach")
}

pub fn build_on_copy(tab: BrowserTab, name: Str) {
  tab.click(css(".chooser"))
  tab.click("Build on a copy of {name}")
}

pub fn square_for(piece: Piece) -> Text {
  (lane, row) = (piece.lane + 1, piece.row + 1)
  if piece.kind == :post {
    return "Put it between lanes {lane - 1} and {lane}, row {row}"
  }

  "Put it in lane {lane}, row {row}"
}

pub fn place(tab: BrowserTab, piece: Piece) {
  tab.click(["Boat", "Log", "Post"][Int(piece.kind)])
  if piece.kind != :post { tab.type("Length", "{piece.length} long") }
  tab.click(square_for(piece))
}

// The draft has to be empty.
pub fn build(tab: BrowserTab, design: Design) {
  enter_builder(tab)
  tab.click(design.lanes.with_noun("lane", "lanes"))
  for piece in design.pieces { place(tab, piece) }
}

pub fn check_draft(tab: BrowserTab) -> Text {
  tab.click("Check")
  wait(1s)
  status(tab)
}

pub fn keep_draft(tab: BrowserTab, name: Str, spare_moves: Int? = none) {
  _ = check_draft(tab)
  tab.click("Keep")
  tab.type("Name", name)
  if spare_moves is some(count) { tab.type("Spare moves", "{count}") }
  tab.click("Keep it")
}

pub fn keep(tab: BrowserTab, name: Str, design: Design, spare_moves: Int? = none) {
  build(tab, design)
  keep_draft(tab, name, spare_moves: spare_moves)
}

// The name and the record of each of your beaches, and then the total of stars.
pub fn listing(tab: BrowserTab) -> List<Text> {
  tab.click(css(".chooser"))
  texts = tab.texts(css(".own .level :is(strong, .record small)")) + tab.texts(css(".total"))
  tab.click("Close")
  texts
}

// What the list says of each beach's limit.
pub fn storms(tab: BrowserTab) -> List<Text> {
  tab.click(css(".chooser"))
  texts = tab.texts(css(".level .storm"))
  tab.click("Close")
  texts
}

pub fn choose_own(tab: BrowserTab, number: Int) {
  tab.click(css(".chooser"))
  tab.click(css(".own li:nth-child({number}) .level"))
}

pub fn delete(tab: BrowserTab, name: Str) {
  tab.click(css(".chooser"))
  tab.click("Delete {name}")
  tab.click(css(".confirm .danger"))
  tab.click("Close")
}

pub fn begin_lee_shore(tab: BrowserTab) {
  press(tab, "Haul Puffin")
  carry(tab, "lane 1, row 1", "lane 1, row 12")
}

pub fn win_lee_shore(tab: BrowserTab) {
  begin_lee_shore(tab)
  for _ in 0..2 { press(tab, "Haul Puffin") }
  carry(tab, "lane 1, row 14", "lane 2, row 11")
  for _ in 0..2 { press(tab, "Haul Selkie") }
}

// Compares the drawing with a design, in the builder or in a game that's at its start.
pub fn expect_shown(tab: BrowserTab, design: Design) {
  expect tab.count(css(".plan .lane")) == design.lanes
  expect tab.count(css(".plan :is(.boat, .log, .post)")) == design.pieces.size
  for at, piece in design.pieces {
    name = piece.kind.name
    nth = design.pieces[..=at].count(it => it.kind == piece.kind)
    drawn = ".{name}:nth-child({nth} of .{name})"
    (x, y) = (150.0 + 56.0 * F64(piece.row), 228.0 + 52.0 * F64(2 * piece.lane - design.lanes))
    match piece.kind {
      :boat => {
        expect position(tab, name, nth) == (x, y + 52.0)
        expect tab.texts(css("{drawn} .name"))
          == [["Puffin", "Selkie", "Marigold", "Tern"][nth - 1]]
        expect tab.attribute(css("{drawn} g:has(> .mast)"), "transform")
          == "translate({28 * piece.length} 0)"
      }
      :log => {
        expect position(tab, name, nth) == (x + 28.0, y + 52.0 * F64(piece.length))
        expect tab.attribute(css("{drawn} .bark"), "height") == "{104 * piece.length - 16}"
      }
      :post => expect position(tab, name, nth) == (x + 28.0, y)
    }
  }
}
