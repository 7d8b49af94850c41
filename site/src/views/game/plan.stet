// The beach from above, which is where the game is played.
import ../../beach { Boat }
import ../../input/game_pointer
import ../../play
import ../../words { boat_name }
import ../capstan { Capstan, Rope }
import ../picture { Part, PartButton, Picture }
import ../pieces { Hull, Posts, Timber, hull_placement, log_placement }
import ../shore { Sand, Sea }
import ../window_shape
import ./hint_marks { HintMarks }
import ./log_controls { Destinations, Handles, LiftedLog }
import ./preview { Preview }

live lanes = play.beach.lanes

pub view Plan() {
  <Picture
    pointer={game_pointer.on_plan}
    framing={window_shape.framing}
    class="plan"
    viewBox={window_shape.framing.view_box()}
    role="group"
    aria-label="The beach"
    on.point={game_pointer.aim(value)}
    on.pointerleave={game_pointer.stop_aiming()}
  >
    <g transform={window_shape.framing.transform()}><Layers/></g>
  </Picture>
}

view Layers() {
  <Sand lanes={@lanes}/>
  <Sea is_surging={play.has_storm_come}/>
  <Logs/>
  <Posts beach={play.beach}/>
  <Tackle/>
  for i, boat in play.beach.boats key i { <BoatButton number={i} boat={boat}/> }
  <Preview/>
  if play.notice is :hinted(:make(move)) { <HintMarks move={move}/> }
  if play.outcome == :playing { <Handles/> }
  if play.held is some(roller) {
    <LiftedLog roller={roller}/>
    <Destinations roller={roller}/>
  }
}

view Logs() {
  for i, roller in play.beach.rollers key i {
    spot = play.pose.rollers[i]
    <Part
      pointer={game_pointer.on_plan}
      part={:log(i)}
      class="log"
      class.held={play.held == i}
      transform={log_placement(spot, roller.span, @lanes)}
    >
      <Timber span={roller.span} row={spot.row}/>
    </Part>
  }
}

view Tackle() {
  for i, boat in play.beach.boats key i {
    <Rope bow={play.pose.sterns[i] + F64(boat.length)} lane={boat.lane} lanes={@lanes}/>
  }

  for lane in 0..@lanes {
    <Capstan lane={lane} lanes={@lanes} hauled={hauled_in(lane)}/>
  }
}

fn hauled_in(lane: Int) -> F64 {
  var total = 0.0
  for i, boat in play.beach.boats {
    if boat.lane == lane { total += play.pose.sterns[i] }
  }

  total
}

view BoatButton(number: Int, boat: Boat) {
  <PartButton
    pointer={game_pointer.on_plan}
    part={:boat(number)}
    class="boat paint-{number}"
    transform={hull_placement(play.pose.sterns[number], boat.lane, @lanes)}
    aria-label="Haul {boat_name(number)}"
    on.pointerenter={play.watch(number)}
    on.pointerleave={play.stop_previewing()}
    on.focus={play.watch(number)}
    on.blur={play.stop_previewing()}
    on.key_press={play.make(:haul(number))}
  >
    <g class.adrift={play.has_storm_come and not boat.is_safe()}>
      <Hull number={number} length={boat.length}/>
    </g>
  </PartButton>
}
