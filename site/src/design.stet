// A beach that a player has built, or is still building, and the edits that can be made to it.
import codec
import json { Json }
import ./beach { Beach, Boat, Post, Roller, is_orderly, most_lanes, rows }

// A log can be as long as the beach is wide.
pub table Kind | most: Int | shortest: Int | longest: Int {
  boat         | 4         | 3             | 7
  log          | 8         | 1             | 4
  post         | 4         | 1             | 1
}

Kind is Json

// A boat runs uphill from its stern in `row`, and a log runs across from `lane`. A post stands on
// the line before `lane`.
pub data Piece { kind: Kind, lane: Int, row: Int, length: Int = 1 }
Piece is Json

pub type Flaw =
  | lane_count
  | too_many(Kind)
  | wrong_length(Kind)
  | off_the_beach(Kind)
  | overlap(Kind)
  | log_across_post

// The pieces are in the order that they were placed.
pub type Design { pub readonly lanes: Int, pub readonly pieces: List<Piece> }
  claim flaw_in(@lanes, @pieces) is none

pub Design is Json

// The numbers are positions in a design's pieces.
pub type Edit =
  | set_lanes(Int)
  | place(Piece)
  | move(piece: Int, lane: Int, row: Int)
  | remove(piece: Int)

pub fn Design.new(lanes: Int, take pieces: List<Piece>) -> Design fails Flaw {
  if flaw_in(lanes, pieces) is some(flaw) { fail flaw }
  Design { lanes, pieces }
}

pub fn Design.empty() -> Design { Design { lanes: 2, pieces: [] } }

pub fn Design.after(self, change: Edit) -> Design fails Flaw {
  var lanes = @lanes, pieces = @pieces
  match change {
    :set_lanes(count) => lanes = count
    :place(piece) => pieces.push(piece)
    :move(at, lane, row) => pieces[at] = Piece { ..pieces[at], lane, row }
    :remove(at) => _ = pieces.remove(at)
  }

  Design(lanes, pieces)
}

fn flaw_in(lanes: Int, pieces: [Piece]) -> Flaw? {
  if not 1 <= lanes <= most_lanes { return :lane_count }
  for kind in Kind.all {
    if pieces.count(piece => piece.kind == kind) > kind.most { return :too_many(kind) }
  }

  for piece in pieces {
    kind = piece.kind
    if not kind.shortest <= piece.length <= kind.longest { return :wrong_length(kind) }
    if not piece.is_within(lanes) { return :off_the_beach(kind) }
  }

  for later, piece in pieces {
    for other in pieces[..later] {
      if piece.overlaps(other) { return :overlap(piece.kind) }
      if piece.lies_across(other) or other.lies_across(piece) { return :log_across_post }
    }
  }

  none
}

fn Piece.is_within(self, lanes: Int) -> Bool {
  match @kind {
    :boat => 0 <= @lane < lanes and 0 <= @row <= rows - @length
    :log => 0 <= @lane <= lanes - @length and 0 <= @row < rows
    :post => 1 <= @lane < lanes and 0 <= @row < rows
  }
}

fn Piece.overlaps(self, other: Piece) -> Bool {
  @kind == other.kind and match @kind {
    :boat => @boat().overlaps(other.boat())
    :log => @roller().overlaps(other.roller())
    :post => @post() == other.post()
  }
}

fn Piece.lies_across(self, other: Piece) -> Bool {
  @kind == :log and other.kind == :post and @roller().hits_any([other.post()])
}

fn Piece.boat(self) -> Boat { Boat { lane: @lane, stern: @row, length: @length } }

pub fn Piece.roller(self) -> Roller { Roller { lane: @lane, span: @length, row: @row } }

fn Piece.post(self) -> Post { Post { lane: @lane, row: @row } }

pub fn Design.beach(self) -> Beach {
  var boats = List<Boat>(), rollers = List<Roller>(), posts = List<Post>()
  for piece in @pieces {
    match piece.kind {
      :boat => boats.push(piece.boat())
      :log => rollers.push(piece.roller())
      :post => posts.push(piece.post())
    }
  }

  Beach(@lanes, posts, boats, rollers)
}

// It fails if the builder couldn't have made this beach.
pub fn design_of(beach: Beach) -> Design fails Flaw {
  boats =
    beach.boats.map(it => Piece { kind: :boat, lane: it.lane, row: it.stern, length: it.length })
  logs = beach.rollers.map(it => Piece { kind: :log, lane: it.lane, row: it.row, length: it.span })
  posts = beach.posts.map(it => Piece { kind: :post, lane: it.lane, row: it.row })
  Design(beach.lanes, boats + logs + posts)
}

// Where this piece comes among those of its kind, which is its position in the beach's lists.
pub fn Design.number_of(self, at: Int) -> Int {
  @pieces[..at].count(piece => piece.kind == @pieces[at].kind)
}

// The same design with its pieces in a fixed order, whatever order they were placed in.
pub fn Design.sorted(self) -> Design {
  Design { lanes: @lanes, pieces: @pieces.sorted_by(it => (Int(it.kind), it.lane, it.row)) }
}

pub fn Design.has_layout_of(self, other: Design) -> Bool { @sorted() == other.sorted() }

// The number of lanes, the number of pieces, and then four bytes for each piece.
pub fn Design.to_bytes(self) -> List<u8> {
  var bytes: List<u8> = [u8(@lanes), u8(@pieces.size)]
  for piece in @pieces {
    bytes.extend([u8(Int(piece.kind)), u8(piece.lane), u8(piece.row), u8(piece.length)])
  }

  bytes
}

// Reads the design that these bytes begin with. It's none if they don't, or if it has a flaw.
pub fn read_design(bytes: [u8]) -> Design? {
  [lanes, count, ..] = bytes else return none
  if bytes.size < 2 + 4 * Int(count) { return none }
  var pieces = List<Piece>()
  for number in 0..Int(count) {
    at = 2 + 4 * number
    kind = try Kind.all.get(bytes[at])
    pieces.push(Piece { kind, lane: bytes[at + 1], row: bytes[at + 2], length: bytes[at + 3] })
  }

  Design(lanes, pieces) catch _ { return none }
}

// What its score and its game are saved under. It's made from the layout alone.
pub fn Design.saved_name(self) -> Text { "own:{codec.hex(@sorted().to_bytes())}" }
