// The ticket's beaches, and random ones. Lanes and rows count from 1 here, as on the page.
import random { Rng }
import ./design { Design, Edit, Kind, Piece }

pub fn boat(lane: Int, stern: Int, bow: Int) -> Piece {
  Piece { kind: :boat, lane: lane - 1, row: stern - 1, length: bow - stern + 1 }
}

pub fn log(lane: Int, row: Int, span: Int = 1) -> Piece {
  Piece { kind: :log, lane: lane - 1, row: row - 1, length: span }
}

// It stands between this lane and the next.
pub fn post(lane: Int, row: Int) -> Piece { Piece { kind: :post, lane, row: row - 1 } }

pub fn built(lanes: Int, pieces: [Piece]) -> Design {
  Design(lanes, pieces.list()) catch _ { panic("the design has a flaw") }
}

pub fn lee_shore() -> Design {
  built(2, [boat(1, 4, 9), boat(2, 5, 10), log(1, 4), log(1, 7), log(1, 8), log(2, 7), log(2, 8)])
}

// Many of these are just off the beach, or just past a limit.
pub fn random_edit(edit rng: Rng, design: Design) -> Edit {
  (lane, row) = (rng.between(-1, design.lanes), rng.between(-1, 16))
  choice = rng.below(20)
  if choice == 0 { return :set_lanes(rng.between(0, 5)) }
  if choice < 8 and not design.pieces.is_empty() {
    at = rng.below(design.pieces.size)
    return if choice == 1 { :remove(at) } else { :move(at, lane, row) }
  }

  kind = Kind.all[rng.below(3)]
  length = match kind {
    :boat => rng.between(2, 8)
    :log => rng.between(0, design.lanes + 1)
    :post => 1
  }

  :place(Piece { kind, lane, row, length })
}
