// Tells a press on a picture from a drag, in the game and in the builder. However a press slips, it
// goes to the part of the picture that it began on.
import ../geometry { Point }

// In pixels of the window. The hundredth allows for the browser's rounding of positions.
pub const most_slip = 12.01

// `part` is none on the bare picture, and `point` is in the plan's units.
pub data Press<T> { part: T?, point: Point }

pub data Drag<T> { part: T, from: Point, to: Point }

// Once it's `spent`, it has done all that it's going to, and the browser's click is ignored.
type Phase = down | dragging(to: Point) | lifted | spent

data Grip<T> { press: Press<T>, pointer_id: Int, start: Point, phase: Phase = :down }

fn window_point(event: PointerEvent) -> Point { Point { x: event.client_x, y: event.client_y } }

// views/picture.stet feeds this its events: each part calls `mark`, and `Picture` calls the rest.
pub helper presses<T: Copy + Equal + Owned>(
  can_drag: fn(T) -> Bool,
  on.press: Press<T>,
  on.lift: T,
  on.drop: Drag<T>,
  on.abandon,
) {
  var marked: T? = none
  var grip: Grip<T>? = none

  pub live is_down = @grip?.phase is some(:down | :dragging(_))
  pub live drag = drag_in(@grip)
  pub live is_click_due = wait_for_click.running

  pub fn mark(part: T) { @marked = part }

  pub fn down(event: PointerEvent, point: Point) {
    press = Press { part: @marked.take(), point }
    if @is_down and @grip?.pointer_id != event.id {
      // Two fingers don't make a press, but a drag goes on.
      if @drag is none { cancel() }
    } else if event.button == 0 {
      @grip = Grip { press, pointer_id: event.id, start: window_point(event) }
    }
  }

  pub fn move(event: PointerEvent, point: Point) {
    current = @grip else return
    if not @is_down or current.pointer_id != event.id { return }
    if current.phase != :down { return enter(:dragging(point)) }
    if window_point(event).distance_to(current.start) <= most_slip { return }
    if current.press.part is some(part) and can_drag(part) {
      enter(:dragging(point))
      on.lift(part)
    } else {
      @grip = none
    }
  }

  pub fn up(event: PointerEvent, point: Point) {
    move(event, point)
    if not @is_down or @grip?.pointer_id != event.id { return }
    dropped = @drag
    enter(if dropped is none { :lifted } else { :spent })
    wait_for_click()
    if dropped is some(it) { on.drop(it) }
  }

  // A press waits for its click, so that Stet can drop the second half of a double click. But a
  // phone sends none for a tap that slides past its own limit, which may be under ours.
  action wait_for_click() {
    restart if running

    await sleep(100ms)
    finish_press()
  }

  // A mouseup shows that the browser has sent a click, even one that's dropped.
  pub fn mouse_up() { wait_for_click.stop() }

  pub fn click(event: PointerEvent, point: Point) {
    press = Press { part: @marked.take(), point }

    // A click that's sent by a screen reader has no count.
    if @grip is none or event.click_count == 0 { on.press(press) } else { finish_press() }
  }

  fn finish_press() {
    current = @grip else return
    enter(:spent)
    if current.phase == :lifted { on.press(current.press) }
  }

  pub fn cancel() {
    if @drag is not none { on.abandon() }
    enter(:spent)
  }

  fn enter(phase: Phase) {
    if edit @grip is some(it) { it.phase = phase }
  }
}

fn drag_in<T: Copy + Owned>(grip: Grip<T>?) -> Drag<T>? {
  current = try grip
  :dragging(to) = current.phase else return none
  Drag { part: try current.press.part, from: current.press.point, to }
}
