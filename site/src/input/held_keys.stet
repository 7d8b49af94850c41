// A key that's held down acts once, in the game and in the builder, so that holding it a moment too
// long can't spend moves. Only Undo and Redo repeat, along with Tab, the arrows and typing.
import browser
import ./commands { Order }

// `order` is what the key stands for, if it's a shortcut.
pub fn may_act(event: KeyEvent, order: Order? = none) -> Bool {
  not event.repeat or order is some(:undo | :redo | :undo_edit | :redo_edit)
}

// A repeat goes to whatever has the focus by then. Space would press a button there once it's let
// go, and Escape would close another dialog. This listens on the window, since keys never leave a
// dialog. Stet does the same for Enter.
pub fn listen() {
  window.on_keydown(event => {
    is_typing = event.target?.as<HTMLInputElement>() is not none
    if event.repeat and (event.key == "Escape" or (event.key == " " and not is_typing)) {
      event.prevent_default()
    }
  }, capture: true)
}
