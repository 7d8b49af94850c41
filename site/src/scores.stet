// A player's best scores.

// The fewest moves in which each beach has been won, by its saved name.
pub data Scores { best: Map<Text, Int> = Map() }

pub fn Scores.record(edit self, name: Str, moves: Int) {
  claim @best.get(name) == min(moves, (old @best).get(name) else moves)
  claim every other: Text {
    if other != name { @best.get(other) == (old @best).get(other) }
  }

  // No score is lost, or replaced by a worse one.
  claim every level, was in old @best { @best.get(level) is some(now) and now <= was }

  @best[name] = min(moves, @best.get(name) else moves)
}

pub fn Scores.along_with(self, wins: Map<Text, Int>) -> Scores {
  var merged = self
  for name, moves in wins { merged.record(name, moves) }
  merged
}
