// The keyboard's shortcuts. The help dialog lists them from here too.
import widgets/shortcuts { Command }
import ./words { boat_name }

pub type Order = haul(boat: Int) | put_back | undo | redo | restart | hint | browse | help

pub fn commands_for(boat_count: Int) -> List<Command<Order>> {
  hauls = List.filled_by(boat_count, boat => {
    Command { id: Order.haul(boat), label: "Haul {boat_name(boat)}", keys: "{boat + 1}" }
  })

  hauls + [
    Command { id: Order.put_back, label: "Put a log back", keys: "escape" },
    Command { id: Order.undo, label: "Undo", keys: "z" },
    Command { id: Order.redo, label: "Redo", keys: "y" },
    Command { id: Order.restart, label: "Restart", keys: "r" },
    Command { id: Order.hint, label: "Hint", keys: "h" },
    Command { id: Order.browse, label: "Choose a beach", keys: "b" },
    Command { id: Order.help, label: "How to play", keys: "?" },
  ]
}
