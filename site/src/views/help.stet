// The dialog that explains the game.
import icons { Icon }
import widgets/dialog
import widgets/shortcuts
import ../beach { Beach }
import ../chart { read_chart }
import ../geometry { lane_size, row_size, shore_x, y_of }
import ../input/commands { Order }
import ../motion { spot_of }
import ./pieces { Hull, Timber, hull_placement, log_placement }

pub view Help(commands: [shortcuts.Command<Order>], on.close) {
  <dialog.Dialog class="help" aria-label="How to play" on.close={on.close()}>
    <header>
      <h2>"How to play"</h2>
      <button class="icon end" aria-label="Close" on.click={on.close()}>
        <Icon name={icons.x}/>
      </button>
    </header>
    <p>
      "Get every boat wholly past the tide mark before your moves run out. A haul is one move, and so is a carry."
    </p>
    <div class="rules">
      <Rule title="Two spaces for one" chart="aAaA|...\n\n..BbBB..">
        "Press a boat to haul it two spaces. The logs under it, and any just ahead of its bow, go one. Selkie is one haul ahead."
      </Rule>
      <Rule title="Keep her balanced" chart=".aAaA...\n\n.BBbb...">
        "A boat needs a log on each side of its mast, both before and after a haul. Selkie has none in front."
      </Rule>
      <Rule title="Logs are shared" chart=".aAaA...\n  | |\n..BbBb..">
        "A moving log takes along every boat that rests on it, and they all have to stay balanced."
      </Rule>
      <Rule title="Loose logs roll" chart="|aAaA|..\n\n|.BbBb|.">
        "They stop at a post, a bow or another log. You can carry any log with a white outline, even one under a boat that's safe."
      </Rule>
    </div>
    <p>
      "A beach's par is the fewest moves that can win it. The storm allows you that many, plus some spare moves. The twelve beaches have 4 spare moves, and you choose from 0 to 8 when you keep one of your own. A win in par earns three stars, one that uses no more than half of the spare moves earns two, and any other earns one."
    </p>
    <shortcuts.Sheet class="keys" commands={commands}/>
  </dialog.Dialog>
}

view Rule(title: Str, chart: Str, children: view()) {
  <section>
    if read_chart(chart) is some(beach) { <Diagram beach={beach}/> }
    <h3>{title}</h3>
    <p>children()</p>
  </section>
}

// The first eight rows of two lanes.
view Diagram(beach: Beach) {
  <svg
    viewBox="{shore_x - 12.0} {y_of(0.0, 2) - 8.0} {8.0 * row_size} {2.0 * lane_size + 16.0}"
    aria-hidden="true"
  >
    for i, roller in beach.rollers key i {
      <g transform={log_placement(spot_of(roller), roller.span, 2)}>
        <Timber span={roller.span} row={F64(roller.row)}/>
      </g>
    }

    for i, boat in beach.boats key i {
      <g class="paint-{i}" transform={hull_placement(F64(boat.stern), boat.lane, 2)}>
        <Hull number={i} length={boat.length}/>
      </g>
    }
  </svg>
}
