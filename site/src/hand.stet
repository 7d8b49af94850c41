// The log that the player has picked up. It can be dragged, or pressed and then put down.
import ./aim { carry_to, destinations, middle_of, place_at, spot_at }
import ./beach { Roller }
import ./geometry { Point }
import ./play

// A press that wanders less than this, in the plan's units, is still a press and not a drag.
pub const drag_distance = 14.0

// A pointer that went down on a log, and hasn't come up.
data Grip { roller: Int, pointer_id: Int, start: Point? = none, is_dragging: Bool = false }

var grip: Grip? = none
var pointer: Point? = none

// The browser sends a click at the end of a drag, which mustn't pick the log up again.
var has_just_dragged = false

pub live is_gripping = @grip is not none
pub live is_dragging = (@grip?.is_dragging else false) and play.held is not none
pub live dragged_to = if @is_dragging { @pointer } else { none }
pub live aimed_place = aimed()
pub live marked_places = if play.held is some(log) { destinations(play.beach, log) } else { [] }

fn aimed() -> Roller? { place_at(play.beach, try play.held, try @pointer) }

pub fn grab(roller: Int, event: PointerEvent) {
  if event.button == 0 and @grip is none { @grip = Grip { roller, pointer_id: event.id } }
}

pub fn pointer_down(point: Point) {
  @has_just_dragged = false
  if edit @grip is some(it) and it.start is none { it.start = point }
}

pub fn pointer_move(event: PointerEvent, point: Point) {
  current = @grip else {
    @pointer = point
    return
  }

  if event.id != current.pointer_id { return }
  @pointer = point
  if not current.is_dragging and point.distance_to(current.start else point) > drag_distance {
    @grip = Grip { ..current, is_dragging: true }
    play.pick_up(current.roller)
  }
}

pub fn pointer_up(event: PointerEvent, point: Point) {
  current = @grip else return
  if event.id != current.pointer_id { return }
  @grip = none
  if current.is_dragging {
    @has_just_dragged = true
    drop_at(point)
  }
}

pub fn pointer_cancel() {
  if @is_dragging { play.put_back() }
  @grip = none
  @pointer = none
}

// A keyboard aims by giving a marked place the focus.
pub fn aim_at(place: Roller) {
  if not @is_dragging { @pointer = middle_of(place, play.beach.lanes) }
}

pub fn stop_aiming() {
  if not @is_dragging { @pointer = none }
}

pub fn click_log(roller: Int) {
  if not replace(edit @has_just_dragged, false) { toggle(roller) }
}

pub fn toggle(roller: Int) {
  @pointer = none
  if play.held == roller { play.put_back() } else { play.pick_up(roller) }
}

pub fn drop_at(point: Point) {
  roller = play.held else return
  place = place_at(play.beach, roller, point) else {
    play.put_back()
    return
  }

  from = spot_at(point, place.span, play.beach.lanes)
  play.make(carry_to(roller, place), carried_from: if @has_just_dragged { from } else { none })
}

pub fn put_down(place: Roller) {
  if play.held is some(roller) { play.make(carry_to(roller, place)) }
}
