// Layouts and links that the tests share, and random edits. Lanes and rows count from 1 here, as on
// the page.
import random { Rng }
import ./challenge { Challenge, SpareMoves }
import ./design { Design, Edit, Kind, Piece, design_of }
import ./helpers { charted }
import ./link { Shared, fragment_for }
import ./rating { Rated, rate }
import ./shelf { Name }

pub fn boat(lane: Int, stern: Int, bow: Int) -> Piece {
  Piece { kind: :boat, lane: lane - 1, row: stern - 1, length: bow - stern + 1 }
}

pub fn log(lane: Int, row: Int, span: Int = 1) -> Piece {
  Piece { kind: :log, lane: lane - 1, row: row - 1, length: span }
}

// It stands between this lane and the next.
pub fn post(lane: Int, row: Int) -> Piece { Piece { kind: :post, lane, row: row - 1 } }

pub fn built(lanes: Int, pieces: [Piece]) -> Design {
  Design(lanes, pieces.list()) catch _ { panic("the design has a flaw") }
}

pub fn rated(design: Design) -> Rated {
  :rated(it) = rate(design) else panic("the design has no par")
  it
}

pub fn sparing(spare_moves: SpareMoves, design: Design) -> Challenge {
  Challenge { design, spare_moves }
}

pub fn link_to(name: Name, design: Design, spare_moves: SpareMoves = 4) -> Text {
  "/#{fragment_for(Shared { name, challenge: sparing(spare_moves, design) })}"
}

// These are copies of beach 1 called Easy, Hard and Fair, with 8, 0 and 3 spare moves.
pub const easy_link = "/#beach=AAgBBAAAAQQBAAIBAQAEAQEABQFFYXN5REVelA"
pub const hard_link = "/#beach=AAABBAAAAQQBAAIBAQAEAQEABQFIYXJkzIuY9w"
pub const fair_link = "/#beach=AAMBBAAAAQQBAAIBAQAEAQEABQFGYWlyB1OoMg"

// Two hauls win this, however many lanes it has.
pub fn two_hauls(lanes: Int = 1) -> Design {
  built(lanes, [boat(1, 6, 11), log(1, 8), log(1, 11), log(1, 12)])
}

pub fn lee_shore() -> Design {
  built(2, [boat(1, 4, 9), boat(2, 5, 10), log(1, 4), log(1, 7), log(1, 8), log(2, 7), log(2, 8)])
}

// With its longest log in row 9 this takes 15 moves, and with it in row 1 it takes 16.
pub fn long_haul(row: Int) -> Design {
  boats = [boat(1, 2, 5), boat(2, 3, 7), boat(3, 2, 8)].list()
  built(
    3,
    boats + [
      log(1, 3, span: 2),
      log(1, 5, span: 2),
      log(2, 6),
      log(3, 4),
      log(3, 6),
      log(1, row, span: 3),
    ],
  )
}

// It takes some 12,000 positions to find that this can't be won.
pub fn tangle() -> Design {
  logs = [
    log(1, 3, span: 4),
    log(3, 6, span: 2),
    log(2, 4),
    log(2, 5),
    log(2, 7),
    log(4, 5),
    log(4, 8),
  ]
  built(4, [boat(2, 1, 6), boat(4, 3, 7), post(2, 6), post(1, 14)].list() + logs)
}

pub fn too_big() -> Design {
  design_of(charted("""
    ................
             o
    ...bBBbB......|.
                  |
    ....aAaA...CccC|
    """))
}

// This has par 6, but once Puffin has been hauled, it's too big for a hint.
pub fn maze() -> Design {
  design_of(charted("""
    ...|......|.....
      o|     o|
    ...|...|.BBbb|||
       |   |  |  |
    ...AaAa|..|..|..

    ................
    """))
}

// Many of these are just off the beach, or just past a limit.
pub fn random_edit(edit rng: Rng, design: Design) -> Edit {
  (lane, row) = (rng.between(-1, design.lanes), rng.between(-1, 16))
  choice = rng.below(20)
  if choice == 0 { return :set_lanes(rng.between(0, 5)) }
  if choice < 8 and not design.pieces.is_empty() {
    at = rng.below(design.pieces.size)
    return if choice == 1 { :remove(at) } else { :move(at, lane, row) }
  }

  kind = Kind.all[rng.below(3)]
  length = match kind {
    :boat => rng.between(2, 8)
    :log => rng.between(0, design.lanes + 1)
    :post => 1
  }

  :place(Piece { kind, lane, row, length })
}
