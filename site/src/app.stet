// Boats on Rollers: haul a fleet up the beach before the storm comes.
import widgets/dialog
import widgets/shortcuts
import widgets/toasts
import widgets/tooltips
import ./builder
import ./hinting
import ./input/builder_pointer
import ./input/button_presses
import ./input/commands { Order, builder_commands, commands_for, dialog_commands }
import ./input/held_keys
import ./opening
import ./play
import ./progress
import ./sound
import ./views/bars { Waiting }
import ./views/beaches { Beaches }
import ./views/builder/builder_bars { BuilderBottomBar, BuilderTopBar }
import ./views/builder/draft { Draft }
import ./views/builder/naming { Naming }
import ./views/game/ending { Ending }
import ./views/game/game_bars { GameBottomBar, GameTopBar }
import ./views/game/plan { Plan }
import ./views/game/profile { Profile }
import ./views/game/rain { Rain }
import ./views/help { Help }

// Nothing else can write over a player's scores or game.
claim never uses Storage.set except [
  builder.save_draft,
  builder.set_open,
  progress.delete,
  progress.keep,
  progress.put_away,
  progress.record_win,
  progress.return_to,
  progress.save_game,
  sound.toggle_muting,
]

// Deleting a beach asks first.
claim before progress.delete(_) { dialog.confirm returned true }

type OpenDialog = beaches | help

var open_dialog: OpenDialog? = none
var listener = shortcuts.Listener()

live commands = if builder.is_open {
  builder_commands()
} else if opening.is_waiting {
  dialog_commands()
} else {
  commands_for(play.beach.boats.size)
}

task listen_on_window {
  button_presses.listen()
  held_keys.listen()
}

fn obey(order: Order) {
  match order {
    :haul(boat) => play.make(:haul(boat))
    :put_back => {
      if play.held is some(roller) { Window.focus("log-{roller}") }
      play.put_back()
    }
    :undo => play.undo_move()
    :redo => play.redo_move()
    :restart => play.restart()
    :hint => hinting.ask()
    :browse => @open_dialog = :beaches
    :help => @open_dialog = :help
    :choose(tool) => builder.choose(tool)
    :let_go => {
      if builder.held is some(piece) { Window.focus("piece-{piece}") }
      builder.hold(none)
      builder_pointer.on_draft.cancel()
    }
    :check_draft => builder.check_draft()
    :undo_edit => builder.undo_edit()
    :redo_edit => builder.redo_edit()
  }
}

view Page() {
  <main
    class="dark"
    on.keydown={
      order = @listener.press(event, @commands) else return
      if held_keys.may_act(event, order: order) { obey(order) }
    }
  >
    if builder.is_open {
      <Building/>
    } else if opening.is_waiting {
      <Waiting on.browse={obey(:browse)}/>
    } else {
      <Playing/>
    }
    if @open_dialog == :beaches { <Beaches on.close={@open_dialog = none}/> }
    if @open_dialog == :help {
      <Help commands={@commands} on.close={@open_dialog = none}/>
    }
    <dialog.ConfirmDialog/>
    <toasts.ToastList/>
    <tooltips.Tooltips/>
  </main>
}

view Playing() {
  <GameTopBar on.browse={obey(:browse)} on.help={obey(:help)}/>
  <div class="stage">
    <Profile/>
    <Plan/>
    <Rain storm={play.storm}/>
    if play.has_storm_come { <Ending on.browse={obey(:browse)}/> }
  </div>
  <GameBottomBar/>
}

view Building() {
  <BuilderTopBar on.browse={obey(:browse)}/>
  <div class="stage"><Draft/></div>
  <BuilderBottomBar/>
  if builder.is_naming and builder.answer is some(:rated(rated)) {
    <Naming rated={rated} on.close={builder.set_naming(false)}/>
  }
}
