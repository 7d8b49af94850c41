// A piece that's being dragged in the builder. It goes as many lanes and rows as the pointer does.
import ./builder
import ./design { Design, Edit }
import ./geometry { Point, lane_size, row_size }
import ./hand { drag_distance }

// A pointer that went down on a piece of this draft, and hasn't come up. It has a `to` once it has
// gone far enough to be a drag.
data Grip { draft: Design, piece: Int, pointer_id: Int, from: Point? = none, to: Point? = none }

var grip: Grip? = none

// The browser sends a click at the end of a drag, which mustn't pick the piece up.
pub var has_just_dragged = false

// What letting go would do.
pub live change = proposed()

fn proposed() -> Edit? {
  current = try @grip

  // A key or another tab can change the draft in the middle of a drag.
  if current.draft != builder.draft { return none }
  (from, to, piece) = (try current.from, try current.to, current.draft.pieces[current.piece])
  across = try ((to.y - from.y) / lane_size).round().to_int()
  uphill = try ((to.x - from.x) / row_size).round().to_int()
  :move(current.piece, piece.lane + across, piece.row + uphill)
}

pub fn grab(piece: Int, event: PointerEvent) {
  if event.button == 0 {
    @grip = Grip { draft: builder.draft, piece, pointer_id: event.id }
  }
}

pub fn pointer_down(point: Point) {
  @has_just_dragged = false
  if edit @grip is some(it) and it.from is none { it.from = point } else { cancel() }
}

pub fn pointer_move(event: PointerEvent, point: Point) {
  if edit @grip is some(it) and it.pointer_id == event.id and it.from is some(from) {
    if it.to is not none or point.distance_to(from) > drag_distance {
      it.to = point
      @has_just_dragged = true
    }
  }
}

pub fn pointer_up(event: PointerEvent) {
  if @grip?.pointer_id != event.id { return }
  if proposed() is some(move) { builder.make(move) }
  cancel()
}

pub fn cancel() { @grip = none }
