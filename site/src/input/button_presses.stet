// Lets a tap slip as far on any of the page's buttons as on a picture. A phone sends no click for a
// tap that slides past its own limit, which may be as little as 8 pixels. So a button is pressed
// from here if a finger slides nearly that far, and still within ours.
import browser
import ../geometry { Point }
import ./picture_presses { most_slip }

const safe_slip = 6.0

data Tap { button: HTMLElement, start: Point, slip: F64 = 0.0 }

var tap: Tap? = none

pub fn listen() {
  window.on_pointerdown(event => @tap = tap_of(event))
  window.on_pointermove(event => follow(event))
  window.on_pointercancel(_ => @tap = none)
  window.on_touchend(event => finish(event), passive: false)
}

fn point_of(event: browser.PointerEvent) -> Point { Point { x: event.client_x, y: event.client_y } }

fn tap_of(event: browser.PointerEvent) -> Tap? {
  if event.pointer_type != "touch" or not event.is_primary { return none }
  button = try (try event.target?.as<Element>()).closest("button")
  Tap { button: try button.as<HTMLElement>(), start: point_of(event) }
}

fn follow(event: browser.PointerEvent) {
  if edit @tap is some(it) {
    it.slip = max(it.slip, point_of(event).distance_to(it.start))
  }
}

fn finish(event: TouchEvent) {
  ended = @tap.take() else return
  if safe_slip < ended.slip <= most_slip and event.cancelable {
    // This stops the browser's own click, if it would have sent one.
    event.prevent_default()

    // An element's own `click` could follow a link, so the page would need the Navigation port for
    // it. Window's goes by a selector, and the focus is what picks out this button.
    ended.button.focus()
    if ended.button.matches(":focus") { Window.click_match(":focus", 0) }
  }
}
