// A slow model of the rules, written from README.md. It works on squares, and shares no code with
// the game or its laws, so that a slip in both of those would still show.
import ./beach { Beach }
import ./moves { Move }

// A hull or a log, as the (lane, row) squares that it covers.
pub data Piece { is_hull: Bool, squares: List<(Int, Int)> }

// The hulls come first among the pieces, and then the logs, each in the beach's order.
pub data Model { lanes: Int, posts: List<(Int, Int)>, pieces: List<Piece> }

pub fn model_of(beach: Beach) -> Model {
  hulls = beach.boats.map(boat => {
    Piece {
      is_hull: true,
      squares: List.filled_by(boat.length, i => (Int(boat.lane), boat.stern + i)),
    }
  })

  Model {
    lanes: beach.lanes,
    posts: beach.posts.map(post => (Int(post.lane), Int(post.row))),
    pieces: hulls + beach.rollers.map(log => log_at(log.lane, log.row, log.span)),
  }
}

fn log_at(lane: Int, row: Int, span: Int) -> Piece {
  Piece { is_hull: false, squares: List.filled_by(span, i => (lane + i, row)) }
}

pub fn Piece.lowest_row(self) -> Int { @squares[0].1 }

pub fn Piece.is_in_danger(self) -> Bool { @is_hull and @lowest_row() < 8 }

fn Piece.raised(self, by_rows: Int) -> Piece {
  Piece { ..self, squares: @squares.map(((lane, row)) => (lane, row + by_rows)) }
}

pub fn Piece.touches(self, other: Piece) -> Bool {
  @squares.any(square => other.squares.has(square))
}

fn Piece.sets_moving(self, other: Piece) -> Bool {
  match (@is_hull, other.is_hull) {
    (true, false) => @touches(other) or @raised(2).touches(other)
    (false, true) => @touches(other)
    (false, false) => @raised(1).touches(other)
    (true, true) => false
  }
}

fn Piece.is_balanced(self, pieces: [Piece]) -> Bool {
  half = @squares.size / 2
  held = @squares.map(square => pieces.any(it => not it.is_hull and it.squares.has(square)))
  held.first_items(half).has(true) and held.last_items(half).has(true)
}

fn Model.is_off_limits(self, piece: Piece) -> Bool {
  piece.squares.any(((lane, row)) => not (0 <= lane < @lanes and 0 <= row <= 15))
    or @posts.any(
      ((lane, row)) => piece.squares.has((lane - 1, row)) and piece.squares.has((lane, row))
    )
}

// Whether the piece at `index` could lie in this place and touch nothing.
fn Model.is_clear(self, index: Int, place: Piece) -> Bool {
  for i, other in @pieces {
    if i != index and place.touches(other) { return false }
  }

  not @is_off_limits(place)
}

fn Model.hull_count(self) -> Int { @pieces.count(piece => piece.is_hull) }

pub fn Model.hauled(self, leader: Int) -> Model? {
  if not 0 <= leader < @hull_count() { return none }
  before = @pieces
  var moving: List<Int> = [leader]
  for _ in before {
    for i, piece in before {
      if not moving.has(i) and moving.any(m => before[m].sets_moving(piece)) { moving.push(i) }
    }
  }

  var after = before
  for i in moving {
    after[i] = before[i].raised(if before[i].is_hull { 2 } else { 1 })
  }

  for i in moving {
    piece = after[i]
    if @is_off_limits(piece) { return none }
    if piece.is_hull and not (before[i].is_balanced(before) and piece.is_balanced(after)) {
      return none
    }

    for j, other in after {
      rides = piece.is_hull != other.is_hull and moving.has(j)
      if i != j and piece.touches(other) and not rides { return none }
    }
  }

  Model { ..self, pieces: after }
}

fn Model.carried(self, log: Int, lane: Int, row: Int) -> Model? {
  if log < 0 { return none }
  index = @hull_count() + log
  lifted = try @pieces.get(index)
  place = log_at(lane, row, lifted.squares.size)
  if @pieces.any(it => it.is_in_danger() and it.touches(lifted)) { return none }
  if not @is_clear(index, place) { return none }
  var after = self
  after.pieces[index] = place
  after
}

// The game rolls logs a row at a time, in the order of its list. This drops each one all the way,
// starting with the lowest.
pub fn Model.rolled(self) -> Model {
  var after = self
  for row in 0..16 {
    for i, piece in @pieces {
      if piece.lowest_row() != row or @pieces.any(it => it.is_hull and it.touches(piece)) {
        continue
      }

      while after.is_clear(i, after.pieces[i].raised(-1)) {
        after.pieces[i] = after.pieces[i].raised(-1)
      }
    }
  }

  after
}

// It's none if the move isn't allowed.
pub fn Model.after(self, move: Move) -> Model? {
  after = match move {
    :haul(boat) => (try @hauled(boat)).rolled()
    :carry(log, lane, row) => (try @carried(log, lane, row)).rolled()
  }

  if after.looks_like(self) { none } else { after }
}

pub fn Model.looks_like(self, other: Model) -> Bool {
  @pieces.all(piece => other.pieces.has(piece))
}
