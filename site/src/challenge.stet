// A layout and its spare moves, which together tell one of your own beaches from another.
import codec
import ./design { Design, has_same_layout }

pub const most_spare_moves = 8

// How many moves more than the fewest possible the storm allows.
pub type SpareMoves = Int where 0 <= it <= most_spare_moves

// The twelve have this many, and so does every beach and link from before there was a choice.
pub const usual_spare_moves = 4

pub data Challenge { design: Design, spare_moves: SpareMoves }

pub fn Challenge.is_same_as(self, other: Challenge) -> Bool {
  claim result == are_the_same(self, other)

  @spare_moves == other.spare_moves and @design.has_layout_of(other.design)
}

pub spec fn are_the_same(one: Challenge, other: Challenge) -> Bool {
  one.spare_moves == other.spare_moves and has_same_layout(one.design, other.design)
}

// With the usual spare moves it's just the design's bytes, as in older links and saved names. Any
// other number goes first, after a zero, which no design begins with.
pub fn Challenge.to_bytes(self) -> List<u8> {
  var bytes: List<u8> = if @spare_moves == usual_spare_moves { [] } else { [0, u8(@spare_moves)] }
  bytes.extend(@design.to_bytes())
  bytes
}

// What its score and its game are saved under. The order of placing makes no difference to it.
pub fn Challenge.saved_name(self) -> Text {
  "own:{codec.hex(Challenge { ..self, design: @design.sorted() }.to_bytes())}"
}

// Two beaches share a score and a game exactly when they have the same layout and spare moves.
pub proof fn saved_names_tell_beaches_apart(one: Challenge, other: Challenge) {
  claim (one.saved_name() == other.saved_name()) == are_the_same(one, other)

  prove one.design.has_layout_of(other.design) == has_same_layout(one.design, other.design)

  ones = Challenge { ..one, design: one.design.sorted() }.to_bytes()
  others = Challenge { ..other, design: other.design.sorted() }.to_bytes()
  prove one.saved_name().bytes[4..] == codec.hex(ones).bytes
  prove other.saved_name().bytes[4..] == codec.hex(others).bytes
}
