// The proofs say that an allowed haul is lawful, but code that refused every haul would satisfy
// them. So this compares hauls with a slow model that shares no code with them, and works on
// squares.
import ./beach { Beach }
import ./haul { haul }
import ./levels { levels }
import ./solver { possible_steps }

// A hull or a log, as the (lane, row) squares that it covers.
data Piece { is_hull: Bool, squares: List<(Int, Int)> }

fn pieces_of(beach: Beach) -> List<Piece> {
  hulls = beach.boats.map(boat => {
    Piece {
      is_hull: true,
      squares: List.filled_by(boat.length, i => (Int(boat.lane), boat.stern + i)),
    }
  })

  logs = beach.rollers.map(log => {
    Piece { is_hull: false, squares: List.filled_by(log.span, i => (log.lane + i, Int(log.row))) }
  })

  hulls + logs
}

fn Piece.raised(self, by_rows: Int) -> Piece {
  Piece { ..self, squares: @squares.map(((lane, row)) => (lane, row + by_rows)) }
}

fn Piece.touches(self, other: Piece) -> Bool { @squares.any(square => other.squares.has(square)) }

fn Piece.sets_moving(self, other: Piece) -> Bool {
  match (@is_hull, other.is_hull) {
    (true, false) => @touches(other) or @raised(2).touches(other)
    (false, true) => @touches(other)
    (false, false) => @raised(1).touches(other)
    (true, true) => false
  }
}

fn Piece.is_balanced(self, pieces: [Piece]) -> Bool {
  half = @squares.size / 2
  held = @squares.map(square => pieces.any(it => not it.is_hull and it.squares.has(square)))
  held.first_items(half).has(true) and held.last_items(half).has(true)
}

fn Piece.is_off_limits(self, beach: Beach) -> Bool {
  @squares.any(((_, row)) => row > 15) or beach.posts.any(post => {
    @squares.has((post.lane - 1, post.row)) and @squares.has((post.lane, post.row))
  })
}

fn model_haul(beach: Beach, leader: Int) -> List<Piece>? {
  before = pieces_of(beach)
  var moving: List<Int> = [leader]
  for _ in before {
    for i, piece in before {
      if not moving.has(i) and moving.any(m => before[m].sets_moving(piece)) { moving.push(i) }
    }
  }

  var after = before
  for i in moving {
    after[i] = before[i].raised(if before[i].is_hull { 2 } else { 1 })
  }

  for i in moving {
    piece = after[i]
    if piece.is_off_limits(beach) { return none }
    if piece.is_hull and not (before[i].is_balanced(before) and piece.is_balanced(after)) {
      return none
    }

    for j, other in after {
      rides = piece.is_hull != other.is_hull and moving.has(j)
      if i != j and piece.touches(other) and not rides { return none }
    }
  }

  after
}

fn real_haul(beach: Beach, leader: Int) -> List<Piece>? {
  if not 0 <= leader < beach.boats.size { panic("there's no such boat") }
  pieces_of(haul(beach, leader) catch _ { return none })
}

test "every haul along a random game agrees with the model" (level: u8, choices: List<u8>) {
  var beach = levels[level % levels.size].beach()
  for choice in choices {
    for leader in 0..beach.boats.size {
      expect real_haul(beach, leader) == model_haul(beach, leader)
    }

    // Most possible moves are carries, so half the time this picks among the hauls.
    steps = possible_steps(beach)
    hauls = steps.filter(step => step.move is :haul(_))
    options = if choice % 2 == 0 and not hauls.is_empty() { hauls } else { steps }
    if options.is_empty() { return }
    beach = options[choice / 2 % options.size].after
  }
}
