// The scenery of the plan, seen from above. It runs well past the plan's edges, so that it fills a
// window of any shape.
import ../beach { rows }
import ../geometry { lane_size, plan_height, scatter, shore_x, tide_x, wall_x, width, x_of, y_of }

const margin = 700.0
const top: F64 = -margin
const depth: F64 = plan_height + 2.0 * margin

pub view Sand(lanes: Int) {
  <defs>
    <linearGradient id="sand" gradientUnits="userSpaceOnUse" x1={shore_x - 60.0} x2={wall_x}>
      <stop offset="0" stop-color="#a48c63"/>
      <stop offset="0.16" stop-color="#c6ab7a"/>
      <stop offset="0.52" stop-color="#d6bd8a"/>
      <stop offset="0.54" stop-color="#ecd9a9"/>
      <stop offset="1" stop-color="#f3e4bb"/>
    </linearGradient>
  </defs>
  <rect fill="url(#sand)" x={-margin} y={top} width={width + 2.0 * margin} height={depth}/>
  <Litter lanes={lanes}/>
  <Lanes lanes={lanes}/>
  <TideMark lanes={lanes}/>
  <Village/>
}

view Lanes(lanes: Int) {
  for lane in 0..lanes {
    y = y_of(F64(lane), lanes) + 4.0
    <rect class="lane" x={shore_x} y={y} width={wall_x - shore_x} height={lane_size - 8.0} rx="10"/>
    for row in 1..rows {
      <path class="row-line" d="M {x_of(F64(row))} {y + 4.0} v {lane_size - 16.0}"/>
    }
  }
}

// Pebbles lie anywhere, but larger things keep out of the lanes, where they'd look like obstacles.
view Litter(lanes: Int) {
  for i in 0..170 {
    <ellipse
      class="pebble"
      cx={shore_x + scatter(i, 1) * (wall_x - shore_x)}
      cy={scatter(i, 2) * 900.0 - 230.0}
      rx={1.5 + scatter(i, 3) * 3.0}
      ry={1.5 + scatter(i, 4) * 1.5}
    />
  }

  for i in 0..22 {
    x = shore_x + 30.0 + (F64(i) + scatter(i, 5)) / 22.0 * (wall_x - shore_x - 70.0)
    gap = 34.0 + scatter(i, 6) * 150.0
    y = if i % 2 == 0 { y_of(0.0, lanes) - gap } else { y_of(F64(lanes), lanes) + gap }
    <g transform="translate({x} {y}) rotate({scatter(i, 7) * 360.0})">
      if x > tide_x + 20.0 {
        if i % 5 == 0 { <Creel/> } else { <Tuft/> }
      } else if i % 3 == 1 {
        <path class="starfish" d="M 0 0 v -9 M 0 0 l 9 -3 M 0 0 l 5 8 M 0 0 l -5 8 M 0 0 l -9 -3"/>
      } else {
        <Rock/>
      }
    </g>
  }
}

view Rock() {
  <path
    class="rock"
    d="M -17 -4 l 9 -11 l 16 1 l 9 13 l -7 13 l -19 1 z M 20 12 l 7 -2 l 4 7 l -8 4 z"
  />
  <path class="rock-top" d="M -11 -3 l 6 -7 l 11 1 l 3 9 l -12 5 z"/>
}

view Tuft() {
  <path
    class="tuft"
    d="M 0 0 q -2 -10 -9 -16 M 0 0 q 4 -9 3 -19 M 0 0 q 9 -4 17 -2 M 0 0 q 7 6 8 15 M 0 0 q -5 7 -13 10 M 0 0 q -9 0 -17 -5"
  />
}

view Creel() {
  <rect class="creel" x="-19" y="-12" width="38" height="24" rx="5"/>
  <path class="creel" d="M -9 -12 v 24 M 0 -12 v 24 M 9 -12 v 24 M -19 -4 h 38 M -19 4 h 38"/>
}

// The line of weed that the last storm left.
view TideMark(lanes: Int) {
  live weed = "M {tide_x} {top}" + " q 7 10 0 20 t 0 20".repeat(46)

  <path class="weed" d={@weed}/>
  <path class="weed fronds" d={@weed}/>
  <path class="tide-line" d="M {tide_x} {top} v {depth}"/>
  <g transform="translate({tide_x + 62.0} {y_of(0.0, lanes) - 6.0})">
    <g class="sign">
      <rect x="-50" y="-11" width="100" height="22" rx="5"/>
      <text y="4.5">"TIDE MARK"</text>
    </g>
  </g>
}

view Village() {
  <rect class="green" x={wall_x} y={top} width={margin + 200.0} height={depth}/>
  <path class="wall" d="M {wall_x + 8.0} {top} v {depth}"/>
  <path class="wall stones" d="M {wall_x + 8.0} {top} v {depth}"/>
  for i in 0..27 {
    x = wall_x + 172.0 + F64(i / 9) * 135.0 + scatter(i, 8) * 22.0
    y = F64(i % 9) * 124.0 - 276.0 + F64(i / 9 % 2) * 60.0
    <g class.slate={i % 3 == 1} transform="translate({x} {y}) rotate({scatter(i, 9) * 14.0 - 7.0})">
      <rect class="roof-shadow" x="-30" y="-42" width="72" height="96" rx="4"/>
      <rect class="roof" x="-36" y="-48" width="72" height="96" rx="3"/>
      <rect class="roof-shadow" y="-48" width="36" height="96"/>
      <path class="tiles" d="M -24 -48 v 96 M -12 -48 v 96 M 12 -48 v 96 M 24 -48 v 96"/>
      <rect class="chimney" x="-7" y="-40" width="14" height="12" rx="2"/>
    </g>
  }
}

// When the storm comes, the sea runs up to the tide mark.
pub view Sea(is_surging: Bool) {
  <g class="sea" style.translate="{if is_surging { tide_x - shore_x } else { 0.0 }}px">
    <path class="wash" d={wave(shore_x - 16.0)}/>
    <path class="shallows" d={wave(shore_x - 36.0)}/>
    <path class="water" d={wave(shore_x - 76.0)}/>
    <path class="deeps" d={wave(shore_x - 126.0)}/>
  </g>
}

// Everything to seaward of a scalloped edge.
fn wave(x: F64) -> Text {
  "M -1400 {top} H {x}" + " q 16 30 0 60 t 0 60".repeat(16) + " H -1400 Z"
}
