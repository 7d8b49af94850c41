// A layout and its spare moves, which together tell one of your own beaches from another.
import codec
import ./design { Design, begins_with, has_same_layout, read_design }

pub const most_spare_moves = 8

// How many moves more than the fewest possible the storm allows.
pub type SpareMoves = Int where 0 <= it <= most_spare_moves

// The twelve have this many, and so does every beach and link from before there was a choice.
pub const usual_spare_moves = 4

pub data Challenge { design: Design, spare_moves: SpareMoves }

pub fn Challenge.is_same_as(self, other: Challenge) -> Bool {
  claim result == are_the_same(self, other)

  @spare_moves == other.spare_moves and @design.has_layout_of(other.design)
}

pub spec fn are_the_same(one: Challenge, other: Challenge) -> Bool {
  one.spare_moves == other.spare_moves and has_same_layout(one.design, other.design)
}

// With the usual spare moves it's just the design's bytes, as in older links and saved names. Any
// other number goes first, after a zero, which no design begins with.
pub fn Challenge.to_bytes(self) -> List<u8> {
  claim result.size == byte_count(self) and opens_with(result, self)

  var bytes: List<u8> = if @spare_moves == usual_spare_moves { [] } else { [0, u8(@spare_moves)] }
  bytes.extend(@design.to_bytes())
  bytes
}

pub spec fn byte_count(it: Challenge) -> Int {
  (if it.spare_moves == 4 { 2 } else { 4 }) + 4 * it.design.pieces.size
}

pub spec fn opens_with(bytes: [u8], it: Challenge) -> Bool {
  if it.spare_moves == 4 { return begins_with(bytes, it.design) }
  bytes.size >= 2
    and bytes[0] == 0
    and bytes[1] == it.spare_moves
    and begins_with(bytes[2..], it.design)
}

// Reads the challenge that these bytes begin with. It's none if they don't, or if it passes a
// limit.
pub fn read_challenge(bytes: [u8]) -> Challenge? {
  claim every challenge: Challenge {
    if opens_with(bytes, challenge) { result == challenge }
  }

  if bytes is [0, count, ..] {
    Challenge { design: try read_design(bytes[2..]), spare_moves: try SpareMoves.of(count) }
  } else {
    Challenge { design: try read_design(bytes), spare_moves: usual_spare_moves }
  }
}

// What its score and its game are saved under. The order of placing makes no difference to it.
pub fn Challenge.saved_name(self) -> Text {
  "own:{codec.hex(Challenge { ..self, design: @design.sorted() }.to_bytes())}"
}

// Two beaches share a score and a game exactly when they have the same layout and spare moves.
pub proof fn saved_names_tell_beaches_apart(one: Challenge, other: Challenge) {
  claim (one.saved_name() == other.saved_name()) == are_the_same(one, other)

  prove one.design.has_layout_of(other.design) == has_same_layout(one.design, other.design)

  ones = Challenge { ..one, design: one.design.sorted() }.to_bytes()
  others = Challenge { ..other, design: other.design.sorted() }.to_bytes()
  prove one.saved_name().bytes[4..] == codec.hex(ones).bytes
  prove other.saved_name().bytes[4..] == codec.hex(others).bytes
}
