// Boats on Rollers: haul a fleet up the beach before the storm comes.
import widgets/shortcuts
import widgets/tooltips
import ./commands { Order, commands_for }
import ./play
import ./progress
import ./sound
import ./views/bars { BottomBar, TopBar }
import ./views/beaches { Beaches }
import ./views/ending { Ending }
import ./views/help { Help }
import ./views/plan { Plan }
import ./views/profile { Profile }
import ./views/rain { Rain }

// Nothing else can write over a player's scores or game.
claim never uses Storage.set except [
  progress.record_win,
  progress.save_attempt,
  sound.toggle_muting,
]

type OpenDialog = beaches | help

var open_dialog: OpenDialog? = none
var listener = shortcuts.Listener()

live commands = commands_for(play.beach.boats.size)

fn obey(order: Order) {
  match order {
    :haul(boat) => play.make(:haul(boat))
    :put_back => {
      if play.held is some(roller) { Window.focus("log-{roller}") }
      play.put_back()
    }
    :undo => play.undo_move()
    :redo => play.redo_move()
    :restart => play.restart()
    :hint => play.ask_for_hint()
    :browse => @open_dialog = :beaches
    :help => @open_dialog = :help
  }
}

view Page() {
  <main
    class="dark"
    on.keydown={
      order = @listener.press(event, @commands) else return

      // A key that's held a moment too long mustn't spend moves.
      if not event.repeat or order is :undo | :redo { obey(order) }
    }
  >
    <TopBar on.browse={obey(:browse)} on.help={obey(:help)}/>
    <div class="stage">
      <Profile/>
      <Plan/>
      <Rain storm={play.storm}/>
      if play.has_storm_come { <Ending on.browse={obey(:browse)}/> }
    </div>
    <BottomBar/>
    if @open_dialog == :beaches { <Beaches on.close={@open_dialog = none}/> }
    if @open_dialog == :help { <Help on.close={@open_dialog = none}/> }
    <tooltips.Tooltips/>
  </main>
}
