// The beach from the side, lined up with the plan below it. It shows one lane in full, which is the
// lane of the boat that the player last pointed at.
import ../../animation
import ../../beach { Boat }
import ../../geometry { row_size, shore_x, tide_x, width, x_of }
import ../../input/game_pointer
import ../../play
import ../../words { boat_name }
import ../picture { Part, Picture }
import ./backdrop { Cottages, Distance, Sky }

const height = 220.0
const shore_y = 204.0
const slope_degrees = 2.9
const log_radius = 12.0

// Inside this, the sand is level and y is 0 at its surface.
const slope = "rotate({-slope_degrees} {shore_x} {shore_y}) translate(0 {shore_y})"

const waterline: Text =
  "M -900 300 V {shore_y + 3.0}" + " q 12 -7 24 0 t 24 0".repeat(36) + " V 300 Z"

live lane = play.beach.boats[play.watched].lane

pub view Profile() {
  <Picture
    pointer={game_pointer.on_side_view}
    framing={:wide}
    class="profile"
    viewBox="0 0 {width} {height}"
    preserveAspectRatio="xMidYMax"
    role="img"
    aria-label="{boat_name(play.watched)}'s lane, from the side"
  >
    <Sky storm={play.storm}/>
    <Distance storm={play.storm}/>
    <g transform={slope}>
      <Stakes/>
      <g class="beyond"><Fleet is_near={false}/></g>
      <g class="near"><Fleet is_near={true}/></g>
    </g>
    <path class="tide" class.surging={play.has_storm_come} d={waterline}/>
    <g transform={slope}>
      <rect class="ground" x="-900" width="3000" height="160"/>
      <rect class="ground dry" x={tide_x} width="900" height="160"/>
    </g>
    <Cottages/>
  </Picture>
}

view Stakes() {
  <path class="stake" d="M {shore_x + 8.0} 4 v -30"/>
  for i, post in play.beach.posts key i {
    if post.lane - 1 <= @lane <= post.lane {
      <path class="stake" d="M {x_of(F64(post.row) + 0.5)} 4 v -34"/>
    }
  }
  <path class="staff" d="M {tide_x} 0 v -96"/>
  <path class="pennant" d="M {tide_x} -96 l 30 8 l -30 9 z"/>
}

// The logs and the boats that are in the lane being shown, or else all the others.
view Fleet(is_near: Bool) {
  for i, roller in play.beach.rollers key i {
    if roller.crosses(@lane) != is_near or play.held == i { continue }
    x = x_of(play.pose.rollers[i].row + 0.5)
    <g class="log-end" transform="translate({x} {-log_radius}) rotate({x / log_radius * 57.3})">
      <circle class="end-grain" r={log_radius - 1.5}/>
      <path class="rings" d="M 5 0 a 5 5 0 1 0 -5 5 M 0 0 l 8 5"/>
    </g>
  }

  for i, boat in play.beach.boats key i {
    if (boat.lane == @lane) == is_near { <SideHull number={i} boat={boat}/> }
  }
}

// The keel is at y = 0, and the mast stands at the boat's middle.
view SideHull(number: Int, boat: Boat) {
  live bow = F64(boat.length) * row_size
  live middle = @bow / 2.0

  <Part
    pointer={game_pointer.on_side_view}
    part={number}
    class="side-hull paint-{number}"
    transform="translate({x_of(play.pose.sterns[number])} {-2.0 * log_radius})"
  >
    if boat.is_safe() and not animation.is_moving {
      <path class="props" d="M 34 24 l 14 -32 M {@bow - 46.0} 24 l -14 -32"/>
    }
    <path class="rigging" d="M 8 -38 L {@middle} -104 L {@bow - 2.0} -46"/>
    <path class="spar" d="M {@middle} -20 V -108"/>
    <path
      class="sail"
      d="M {@middle - 4.0} -98 L {@middle - 3.0} -46 L {@middle * 0.3} -50 Q {@middle * 0.8} -62 {@middle - 4.0} -98"
    />
    <path class="burgee" d="M {@middle} -110 l 20 4 l -20 5 z"/>
    <path
      class="planking"
      d="M 2 -38 Q {@middle} -22 {@bow} -46 Q {@bow - 2.0} -2 {@bow - 22.0} 0 H 16 Q 4 -6 2 -38 Z"
    />
    <path
      class="strakes"
      d="M 6 -22 Q {@middle} -10 {@bow - 4.0} -27 M 10 -10 Q {@middle} -3 {@bow - 9.0} -13"
    />
    <path class="sheer" d="M 2 -38 Q {@middle} -22 {@bow} -46"/>
    <path class="balance-point" d="M {@middle} -1 l -6 -11 h 12 z"/>
  </Part>
}
