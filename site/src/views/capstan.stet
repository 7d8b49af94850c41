// The villagers who do the hauling.
import ../geometry { lane_middle, wall_x, x_of }

const capstan_x: F64 = wall_x + 72.0

// A capstan at the head of a lane. It turns by how far its boats have come, which is `hauled`.
pub view Capstan(lane: Int, lanes: Int, hauled: F64) {
  y = lane_middle(lane, lanes)

  <g transform="translate({capstan_x} {y})">
    <circle class="track" r="33"/>
    <g transform="rotate({hauled * 100.0 + y})">
      for arm in 0..3 {
        <g transform="rotate({arm * 120})">
          <path class="bar" d="M 0 0 H 42"/>
          <path class="arms" d="M 25 -11 l 2 10 M 39 -11 l -2 10"/>
          <ellipse class="jersey" cx="32" cy="-12" rx="10" ry="5.5"/>
          <circle class="hat" cx="32" cy="-11" r="5"/>
        </g>
      }
    </g>
    <circle class="drum" r="11"/>
  </g>
}

// `bow` is a row, which needn't be whole while she's moving.
pub view Rope(bow: F64, lane: Int, lanes: Int) {
  line = "M {x_of(bow) - 6.0} {lane_middle(lane, lanes)} H {capstan_x}"

  <path class="rope" d={line}/>
  <path class="rope twist" d={line}/>
}
