// The controls for picking up a log and putting it down.
import ../../beach { Roller }
import ../../carry { is_pinned }
import ../../input/game_pointer
import ../../motion { spot_of }
import ../../play
import ../../words
import ../picture { PartButton }
import ../pieces { LogTarget, Timber, log_length, log_placement }

// These lie over the boats, so that a log can be taken from under one that's safe.
pub view Handles() {
  for i, roller in play.beach.rollers key i {
    if is_pinned(play.beach, roller) { continue }
    spot = play.pose.rollers[i]
    <PartButton
      pointer={game_pointer.on_plan}
      part={:handle(i)}
      id="log-{i}"
      class="handle"
      transform={log_placement(spot, roller.span, play.beach.lanes)}
      aria-label="Pick up the {words.log_label(roller)}"
      aria-pressed={play.held == i}
      on.pointermove={
        if not game_pointer.on_plan.is_down {
          event.stop_propagation()
          game_pointer.stop_aiming()
        }
      }
      on.key_press={pick_up_by_key(i)}
    >
      <LogTarget span={roller.span} is_loaded={play.beach.is_loaded(roller)}/>
      <Outline span={roller.span}/>
    </PartButton>
  }
}

fn pick_up_by_key(roller: Int) {
  game_pointer.toggle(roller)
  if not game_pointer.marked_places.is_empty() { Window.focus("place-0") }
}

fn put_down_by_key(roller: Int, place: Roller) {
  game_pointer.put_down(place)
  Window.focus("log-{roller}")
}

view Outline(span: Int) {
  live length = log_length(span) + 6.0

  <rect class="outline" x="-17" y={-@length / 2.0} width="34" height={@length} rx="9"/>
}

pub view Destinations(roller: Int) {
  for i, place in game_pointer.marked_places key i {
    <PartButton
      pointer={game_pointer.on_plan}
      part={:place(place)}
      id="place-{i}"
      class="destination"
      transform={log_placement(spot_of(place), place.span, play.beach.lanes)}
      aria-label="Lay it {words.place_label(play.beach, place)}"
      on.focus={game_pointer.aim_at(place)}
      on.blur={game_pointer.stop_aiming()}
      on.key_press={put_down_by_key(roller, place)}
    >
      <Outline span={place.span}/>
      <circle class="target" r="28"/>
      <circle class="ring" r="15"/>
      <path class="plus" d="M -7 0 h 14 M 0 -7 v 14"/>
    </PartButton>
  }
}

pub view LiftedLog(roller: Int) {
  live span = play.beach.rollers[roller].span
  live home = play.pose.rollers[roller]
  live placement = if game_pointer.dragged_to is some(point) {
    "translate({point.x} {point.y})"
  } else {
    log_placement(@home, @span, play.beach.lanes)
  }

  <g class="lifted" transform={@placement}>
    <g transform="rotate(-6) scale(1.08)"><Timber span={@span} row={@home.row}/></g>
  </g>
}
