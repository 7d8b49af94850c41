// The beach from above, which is where the game is played.
import ../beach { Boat }
import ../geometry { plan_height, width, x_of, y_of }
import ../play
import ../words { boat_name }
import ./capstan { Capstan, Rope }
import ./pieces { Hull, Posts, Timber }
import ./shore { Sand, Sea }

live lanes = play.beach.lanes

pub view Plan() {
  <svg class="plan" viewBox="0 0 {width} {plan_height}" role="group" aria-label="The beach">
    <Sand lanes={@lanes}/>
    <Sea/>
    for i, roller in play.beach.rollers key i {
      spot = play.pose.rollers[i]
      y = y_of(spot.lane + F64(roller.span) / 2.0, @lanes)
      <g class="log" transform="translate({x_of(spot.row + 0.5)} {y})">
        <Timber span={roller.span} row={spot.row}/>
      </g>
    }
    <Posts beach={play.beach}/>
    <Tackle/>
    for i, boat in play.beach.boats key i { <BoatButton number={i} boat={boat}/> }
  </svg>
}

fn middle_of(lane: Int) -> F64 { y_of(F64(lane) + 0.5, @lanes) }

view Tackle() {
  for i, boat in play.beach.boats key i {
    <Rope bow_x={x_of(play.pose.sterns[i] + F64(boat.length)) - 6.0} y={middle_of(boat.lane)}/>
  }

  for lane in 0..@lanes { <Capstan y={middle_of(lane)} hauled={hauled_in(lane)}/> }
}

fn hauled_in(lane: Int) -> F64 {
  var total = 0.0
  for i, boat in play.beach.boats {
    if boat.lane == lane { total += play.pose.sterns[i] }
  }

  total
}

view BoatButton(number: Int, boat: Boat) {
  <g
    class="boat paint-{number}"
    transform="translate({x_of(play.pose.sterns[number])} {middle_of(boat.lane)})"
    role="button"
    tabindex="0"
    aria-label="Haul {boat_name(number)}"
    on.click={play.make(:haul(number))}
    on.keydown.enter.prevent={play.make(:haul(number))}
    on.keydown.space.prevent={play.make(:haul(number))}
  >
    <Hull number={number} length={boat.length}/>
  </g>
}
