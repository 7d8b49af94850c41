// A beach that a player has built, or is still building, and the edits that can be made to it.
import json { Json }
import ./beach { Beach, Boat, Post, Roller, is_orderly, most_lanes, rows }
import ./winning { alike_beaches_win_alike, are_alike, can_win }

// A log can be as long as the beach is wide.
pub table Kind | most: Int | shortest: Int | longest: Int {
  boat         | 4         | 3             | 7
  log          | 8         | 1             | 4
  post         | 4         | 1             | 1
}

Kind is Json

// A boat runs uphill from its stern in `row`, and a log runs across from `lane`. A post stands on
// the line before `lane`.
pub data Piece { kind: Kind, lane: Int, row: Int, length: Int = 1 }
Piece is Json

pub type Flaw =
  | lane_count
  | too_many(Kind)
  | wrong_length(Kind)
  | off_the_beach(Kind)
  | overlap(Kind)
  | log_across_post

// The pieces are in the order that they were placed.
pub type Design { pub readonly lanes: Int, pub readonly pieces: List<Piece> }
  claim flaw_in(@lanes, @pieces) is none

pub Design is Json

// The builder's limits, written for the prover.
pub spec fn is_sound(lanes: Int, pieces: [Piece]) -> Bool {
  1 <= lanes <= 4
    and pieces.count(it => it.kind == :boat) <= 4
    and pieces.count(it => it.kind == :log) <= 8
    and pieces.count(it => it.kind == :post) <= 4
    and (every piece in pieces { fits(piece, lanes) })
    and every i, a in pieces {
      every j, b in pieces { i == j or not clashes(a, b) }
    }
}

spec fn fits(it: Piece, lanes: Int) -> Bool {
  0 <= it.lane < lanes and 0 <= it.row < 16 and match it.kind {
    :boat => 3 <= it.length <= 7 and it.row + it.length <= 16
    :log => 1 <= it.length and it.lane + it.length <= lanes
    :post => it.length == 1 and it.lane >= 1
  }
}

spec fn clashes(a: Piece, b: Piece) -> Bool {
  match (a.kind, b.kind) {
    (:boat, :boat) => a.lane == b.lane and a.row <= b.row < a.row + a.length
    (:log, :log) => a.row == b.row and a.lane <= b.lane < a.lane + a.length
    (:log, :post) => a.row == b.row and a.lane < b.lane < a.lane + a.length
    (:post, :post) => a.row == b.row and a.lane == b.lane
    else => false
  }
}

// The numbers are positions in a design's pieces.
pub type Edit =
  | set_lanes(Int)
  | place(Piece)
  | move(piece: Int, lane: Int, row: Int)
  | remove(piece: Int)

pub fn Design.new(lanes: Int, take pieces: List<Piece>) -> Design fails Flaw {
  claim succeeds == is_sound(lanes, old pieces)
  claim if succeeds { result.lanes == lanes and result.pieces == old pieces }

  if flaw_in(lanes, pieces) is some(flaw) { fail flaw }
  Design { lanes, pieces }
}

pub fn Design.empty() -> Design { Design { lanes: 2, pieces: [] } }

pub fn Design.after(self, change: Edit) -> Design fails Flaw {
  var lanes = @lanes, pieces = @pieces
  match change {
    :set_lanes(count) => lanes = count
    :place(piece) => pieces.push(piece)
    :move(at, lane, row) => pieces[at] = Piece { ..pieces[at], lane, row }
    :remove(at) => _ = pieces.remove(at)
  }

  Design(lanes, pieces)
}

fn flaw_in(lanes: Int, pieces: [Piece]) -> Flaw? {
  claim (result is none) == is_sound(lanes, pieces)
  claim never panics
  claim terminates

  if not 1 <= lanes <= most_lanes { return :lane_count }
  for kind in Kind.all {
    if pieces.count(piece => piece.kind == kind) > kind.most { return :too_many(kind) }
  }

  for at, piece in pieces {
    invariant every earlier in 0..at { fits(pieces[earlier], lanes) }

    kind = piece.kind
    if not kind.shortest <= piece.length <= kind.longest { return :wrong_length(kind) }
    if not piece.is_within(lanes) { return :off_the_beach(kind) }
  }

  for later, piece in pieces {
    invariant every i in 0..later {
      every j in 0..later { i == j or not clashes(pieces[i], pieces[j]) }
    }

    for at, other in pieces[..later] {
      invariant every i in 0..at {
        not clashes(pieces[i], piece) and not clashes(piece, pieces[i])
      }

      if piece.overlaps(other) { return :overlap(piece.kind) }
      if piece.lies_across(other) or other.lies_across(piece) { return :log_across_post }
    }
  }

  none
}

fn Piece.is_within(self, lanes: Int) -> Bool {
  match @kind {
    :boat => 0 <= @lane < lanes and 0 <= @row <= rows - @length
    :log => 0 <= @lane <= lanes - @length and 0 <= @row < rows
    :post => 1 <= @lane < lanes and 0 <= @row < rows
  }
}

fn Piece.overlaps(self, other: Piece) -> Bool {
  @kind == other.kind and match @kind {
    :boat => @boat().overlaps(other.boat())
    :log => @roller().overlaps(other.roller())
    :post => @post() == other.post()
  }
}

fn Piece.lies_across(self, other: Piece) -> Bool {
  @kind == :log and other.kind == :post and @roller().hits_any([other.post()])
}

fn Piece.boat(self) -> Boat { Boat { lane: @lane, stern: @row, length: @length } }

pub fn Piece.roller(self) -> Roller { Roller { lane: @lane, span: @length, row: @row } }

fn Piece.post(self) -> Post { Post { lane: @lane, row: @row } }

pub fn Design.beach(self) -> Beach {
  claim result.lanes == @lanes and are_made_of(@pieces, result.posts, result.boats, result.rollers)

  prove is_sound(@lanes, @pieces)
  var boats = List<Boat>(), rollers = List<Roller>(), posts = List<Post>()
  for at, piece in @pieces {
    invariant are_made_of(@pieces[..at], posts, boats, rollers)
    invariant is_orderly(@lanes, posts, boats, rollers)

    prove every other in @pieces[..at] { not clashes(piece, other) and not clashes(other, piece) }
    match piece.kind {
      :boat => boats.push(piece.boat())
      :log => rollers.push(piece.roller())
      :post => posts.push(piece.post())
    }
  }

  Beach(@lanes, posts, boats, rollers)
}

pub spec fn are_made_of(pieces: [Piece], posts: [Post], boats: [Boat], rollers: [Roller]) -> Bool {
  (every post: Post { posts.has(post) == pieces.has(post_piece(post)) })
    and (every boat: Boat { boats.has(boat) == pieces.has(boat_piece(boat)) })
    and every roller: Roller { rollers.has(roller) == pieces.has(log_piece(roller)) }
}

fn boat_piece(it: Boat) -> Piece {
  Piece { kind: :boat, lane: it.lane, row: it.stern, length: it.length }
}

fn log_piece(it: Roller) -> Piece {
  Piece { kind: :log, lane: it.lane, row: it.row, length: it.span }
}

fn post_piece(it: Post) -> Piece { Piece { kind: :post, lane: it.lane, row: it.row } }

// It fails if the builder couldn't have made this beach.
pub fn design_of(beach: Beach) -> Design fails Flaw {
  Design(
    beach.lanes,
    beach.boats.map(boat_piece) + beach.rollers.map(log_piece) + beach.posts.map(post_piece),
  )
}

// Where this piece comes among those of its kind, which is its position in the beach's lists.
pub fn Design.number_of(self, at: Int) -> Int {
  @pieces[..at].count(piece => piece.kind == @pieces[at].kind)
}

// The same design with its pieces in a fixed order, whatever order they were placed in.
pub fn Design.sorted(self) -> Design {
  claim result.lanes == @lanes and is_permutation(result.pieces, @pieces)
  claim result.pieces.strictly_sorted(comes_before)

  pieces = @pieces.sorted_by(it => (Int(it.kind), it.lane, it.row))
  prove is_sound(@lanes, pieces)
  Design { lanes: @lanes, pieces }
}

spec fn comes_before(a: Piece, b: Piece) -> Bool {
  (Int(a.kind), a.lane, a.row) < (Int(b.kind), b.lane, b.row)
}

pub fn Design.has_layout_of(self, other: Design) -> Bool {
  claim result == has_same_layout(self, other)

  (mine, theirs) = (@sorted(), other.sorted())
  prove if has_same_layout(self, other) { mine.pieces == theirs.pieces } by {
    same_members_sorted(mine.pieces, theirs.pieces, comes_before)
  }

  mine == theirs
}

pub spec fn has_same_layout(one: Design, other: Design) -> Bool {
  one.lanes == other.lanes
    and (every piece in one.pieces { other.pieces.has(piece) })
    and every piece in other.pieces { one.pieces.has(piece) }
}

// The number of lanes, the number of pieces, and then four bytes for each piece.
pub fn Design.to_bytes(self) -> List<u8> {
  claim result.size == 2 + 4 * @pieces.size and begins_with(result, self)
  claim result.size <= 66
  claim never panics

  proof kinds_add_up(@pieces)
  var bytes: List<u8> = [u8(@lanes), u8(@pieces.size)]
  for piece in @pieces {
    bytes.extend([u8(Int(piece.kind)), u8(piece.lane), u8(piece.row), u8(piece.length)])
  }

  bytes
}

proof fn kinds_add_up(pieces: [Piece]) {
  claim pieces.size
    == pieces.count(it => it.kind == :boat)
      + pieces.count(it => it.kind == :log)
      + pieces.count(it => it.kind == :post)
}

pub spec fn begins_with(bytes: [u8], design: Design) -> Bool {
  bytes.size >= 2 + 4 * design.pieces.size
    and bytes[0] == design.lanes
    and bytes[1] == design.pieces.size
    and every n, piece in design.pieces { spells(bytes, n, piece) }
}

spec fn spells(bytes: [u8], n: Int, piece: Piece) -> Bool {
  0 <= n
    and 6 + 4 * n <= bytes.size
    and bytes[2 + 4 * n] == Int(piece.kind)
    and bytes[3 + 4 * n] == piece.lane
    and bytes[4 + 4 * n] == piece.row
    and bytes[5 + 4 * n] == piece.length
}

// Reads the design that these bytes begin with. It's none if they don't, or if it has a flaw.
pub fn read_design(bytes: [u8]) -> Design? {
  claim every design: Design {
    if begins_with(bytes, design) { result == design }
  }

  [lanes, count, ..] = bytes else return none
  if bytes.size < 2 + 4 * Int(count) { return none }
  var pieces = List<Piece>()
  for number in 0..Int(count) {
    at = 2 + 4 * number
    kind = try Kind.all.get(bytes[at])
    pieces.push(Piece { kind, lane: bytes[at + 1], row: bytes[at + 2], length: bytes[at + 3] })
  }

  Design(lanes, pieces) catch _ { return none }
}

// The order of placing makes no difference to how soon a beach can be won.
pub proof fn same_layouts_win_alike(one: Design, other: Design) {
  require has_same_layout(one, other)
  claim are_alike(one.beach(), other.beach())
  claim every moves: Int { can_win(one.beach(), moves) == can_win(other.beach(), moves) }

  (a, b) = (one.beach(), other.beach())
  prove are_alike(a, b) and are_alike(b, a)
  prove every moves: Int { can_win(a, moves) == can_win(b, moves) } by {
    if can_win(a, moves) { alike_beaches_win_alike(a, b, moves) }
  }
}
