// The keyboard's shortcuts. The help dialog lists them from here too.
import widgets/shortcuts { Command }
import ../builder { Tool, tool_name, tools }
import ../words { boat_name }

pub type Order =
  | haul(boat: Int)
  | put_back
  | undo
  | redo
  | restart
  | hint
  | browse
  | help
  | choose(Tool)
  | let_go
  | check_draft
  | undo_edit
  | redo_edit

pub fn commands_for(boat_count: Int) -> List<Command<Order>> {
  hauls = List.filled_by(boat_count, boat => {
    Command { id: Order.haul(boat), label: "Haul {boat_name(boat)}", keys: "{boat + 1}" }
  })

  hauls
    + [
      Command { id: Order.put_back, label: "Put a log back", keys: "escape" },
      Command { id: Order.undo, label: "Undo", keys: "z" },
      Command { id: Order.redo, label: "Redo", keys: "y" },
      Command { id: Order.restart, label: "Restart", keys: "r" },
      Command { id: Order.hint, label: "Hint", keys: "h" },
    ]
    + dialog_commands()
}

pub fn builder_commands() -> List<Command<Order>> {
  choices = List.filled_by(tools.size, at => {
    Command { id: Order.choose(tools[at]), label: "{tool_name(tools[at])} tool", keys: "{at + 1}" }
  })

  choices
    + [
      Command { id: Order.let_go, label: "Put a piece back", keys: "escape" },
      Command { id: Order.check_draft, label: "Check", keys: "c" },
      Command { id: Order.undo_edit, label: "Undo", keys: "z" },
      Command { id: Order.redo_edit, label: "Redo", keys: "y" },
    ]
    + dialog_commands()
}

pub fn dialog_commands() -> List<Command<Order>> {
  [
    Command { id: Order.browse, label: "Choose a beach", keys: "b" },
    Command { id: Order.help, label: "How to play", keys: "?" },
  ]
}
