// What the pointer does in a game, on the plan and in the side view. A log can be dragged, or
// pressed and then put down.
import ../aim { carry_to, destinations, middle_of, place_at, spot_at }
import ../beach { Roller }
import ../geometry { Point }
import ../play
import ./picture_presses { Press, presses }

// A log that can be lifted has a handle over it, so a press only gets to the `log` if it's pinned.
pub type GamePart = boat(Int) | handle(Int) | log(Int) | place(Roller)

var aimed_point: Point? = none

pub live on_plan = presses<GamePart>(
  part => part is :handle(_),
  on.press: press(value),
  on.lift: if value is :handle(roller) { play.pick_up(roller) },
  on.drop: drop_at(value.to, was_dragged: true),
  on.abandon: play.put_back(),
)

// The side view's parts are boats, by their numbers. A log can't be dragged or laid down there.
pub live on_side_view = presses<Int>(
  _ => false,
  on.press: if value.part is some(boat) and play.held is none { play.make(:haul(boat)) },
)

pub live dragged_to = if play.held is none { none } else { @on_plan.drag?.to }
pub live aimed_place = aimed()
pub live marked_places = if play.held is some(log) { destinations(play.beach, log) } else { [] }

// A key or another tab can change the game while a pointer is down.
task follow_game {
  restart on play.game

  @on_plan.cancel()
  @on_side_view.cancel()
}

fn aimed() -> Roller? {
  place_at(play.beach, try play.held, try (@dragged_to else @aimed_point))
}

fn press(it: Press<GamePart>) {
  match it.part {
    some(:boat(number)) if play.held is none => play.make(:haul(number))
    some(:log(roller)) if play.held is none => play.pick_up(roller)
    some(:handle(roller)) => toggle(roller)
    some(:place(place)) => put_down(place)
    else => drop_at(it.point)
  }
}

pub fn aim(point: Point) { @aimed_point = point }

// A keyboard aims by giving a marked place the focus.
pub fn aim_at(place: Roller) { aim(middle_of(place, play.beach.lanes)) }

pub fn stop_aiming() { @aimed_point = none }

pub fn toggle(roller: Int) {
  stop_aiming()
  if play.held == roller { play.put_back() } else { play.pick_up(roller) }
}

fn drop_at(point: Point, was_dragged: Bool = false) {
  roller = play.held else return
  place = place_at(play.beach, roller, point) else {
    play.put_back()
    return
  }

  from = spot_at(point, place.span, play.beach.lanes)
  play.make(carry_to(roller, place), carried_from: if was_dragged { from } else { none })
}

pub fn put_down(place: Roller) {
  if play.held is some(roller) { play.make(carry_to(roller, place)) }
}
