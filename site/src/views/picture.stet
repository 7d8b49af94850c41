// An SVG whose pieces can be pressed and dragged.
import ../geometry { Framing, Point }
import ../input/picture_presses { presses }

// `on.point` is told where the pointer is as it moves.
// allow(a11y): the pieces are buttons, and do the click's job for a keyboard.
pub view Picture<T: Copy + Equal + Owned>(
  pointer: presses<T>,
  framing: Framing,
  children: view(),
  on.point: Point,
  ...svg,
) {
  // A pointer that was down when this was last drawn has come up unheard.
  task forget_pointer { pointer.cancel() }

  <svg
    on.pointerdown={pointer.down(event, framing.point_under(event))}
    on.pointermove={
      pointer.move(event, framing.point_under(event))
      on.point(framing.point_under(event))
    }
    on.pointerup={pointer.up(event, framing.point_under(event))}
    on.pointercancel={pointer.cancel()}
    on.mouseup={pointer.mouse_up()}
    on.click={pointer.click(event, framing.point_under(event))}
    ...
  >
    children()
  </svg>
}
