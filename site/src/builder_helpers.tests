// Steps for building, checking and keeping a beach.
import test_tabs { BrowserTab, css, wait }
import ./design { Design, Piece }
import ./page_helpers { status }

pub fn enter_builder(tab: BrowserTab) {
  tab.click(css(".chooser"))
  tab.click("Build a beach")
}

pub fn build_on_copy(tab: BrowserTab, name: Str) {
  tab.click(css(".chooser"))
  tab.click("Build on a copy of {name}")
}

pub fn square_for(piece: Piece) -> Text {
  (lane, row) = (piece.lane + 1, piece.row + 1)
  if piece.kind == :post {
    return "Put it between lanes {lane - 1} and {lane}, row {row}"
  }

  "Put it in lane {lane}, row {row}"
}

pub fn place(tab: BrowserTab, piece: Piece) {
  tab.click(["Boat", "Log", "Post"][Int(piece.kind)])
  if piece.kind != :post { tab.type("Length", "{piece.length} long") }
  tab.click(square_for(piece))
}

// The draft has to be empty.
pub fn build(tab: BrowserTab, design: Design) {
  enter_builder(tab)
  tab.click(design.lanes.with_noun("lane", "lanes"))
  for piece in design.pieces { place(tab, piece) }
}

pub fn check_draft(tab: BrowserTab) -> Text {
  tab.click("Check")
  wait(1s)
  status(tab)
}

pub fn keep_draft(tab: BrowserTab, name: Str, spare_moves: Int? = none) {
  _ = check_draft(tab)
  tab.click("Keep")
  tab.type("Name", name)
  if spare_moves is some(count) { tab.type("Spare moves", "{count}") }
  tab.click("Keep it")
}

pub fn keep(tab: BrowserTab, name: Str, design: Design, spare_moves: Int? = none) {
  build(tab, design)
  keep_draft(tab, name, spare_moves: spare_moves)
}

pub fn keep_first_drops(tab: BrowserTab, name: Str, spare_moves: Int? = none) {
  build_on_copy(tab, "First Drops")
  keep_draft(tab, name, spare_moves: spare_moves)
}

pub fn begin_keeping_copy(tab: BrowserTab, original: Str) {
  build_on_copy(tab, original)
  _ = check_draft(tab)
  tab.click("Keep")
}
