// An SVG whose parts can be pressed and dragged. These views keep the rules for presses, so that
// the parts needn't know them.
import ../geometry { Framing, Point }
import ../input/held_keys
import ../input/picture_presses { presses }

// `on.point` is told where the pointer is as it moves.
// allow(a11y): each `PartButton` does the click's job for a keyboard.
pub view Picture<T: Copy + Equal + Owned>(
  pointer: presses<T>,
  framing: Framing,
  children: view(),
  on.point: Point,
  ...svg,
) {
  // A pointer that was down when this was last drawn has come up unheard.
  task forget_pointer { pointer.cancel() }

  <svg
    on.pointerdown={pointer.down(event, framing.point_under(event))}
    on.pointermove={
      pointer.move(event, framing.point_under(event))
      on.point(framing.point_under(event))
    }
    on.pointerup={pointer.up(event, framing.point_under(event))}
    on.pointercancel={pointer.cancel()}
    on.mouseup={pointer.mouse_up()}
    on.click={pointer.click(event, framing.point_under(event))}
    ...
  >
    children()
  </svg>
}

// Something in a picture that a pointer can press. What a press does is up to `pointer`.
pub view Part<T: Copy + Equal + Owned>(pointer: presses<T>, part: T, children: view(), ...g) {
  <g role="presentation" on.pointerdown={pointer.mark(part)} on.click={pointer.mark(part)} ...>
    children()
  </g>
}

// A part that Enter and Space can press too, which `on.key_press` is told of.
pub view PartButton<T: Copy + Equal + Owned>(
  pointer: presses<T>,
  part: T,
  children: view(),
  on.key_press,
  ...Part,
) {
  <Part
    pointer={pointer}
    part={part}
    role="button"
    tabindex="0"
    on.keydown.enter.prevent={if held_keys.may_act(event) { on.key_press() }}
    on.keydown.space.prevent={if held_keys.may_act(event) { on.key_press() }}
    ...
  >
    children()
  </Part>
}

// A `PartButton` that's only a rectangle. The builder draws 64 at once, which takes longer with a
// group round each.
pub view RectButton<T: Copy + Equal + Owned>(pointer: presses<T>, part: T, on.key_press, ...rect) {
  <rect
    role="button"
    tabindex="0"
    on.pointerdown={pointer.mark(part)}
    on.click={pointer.mark(part)}
    on.keydown.enter.prevent={if held_keys.may_act(event) { on.key_press() }}
    on.keydown.space.prevent={if held_keys.may_act(event) { on.key_press() }}
    ...
  />
}
