// The sky and the village behind the side view. `storm` runs from 0, at the first move, to 1.
import ../../geometry { scatter, wall_x }

const horizon = 166.0

pub view Sky(storm: F64) {
  <defs>
    <linearGradient id="evening" gradientUnits="userSpaceOnUse" x2="0" y1="-40" y2={horizon}>
      <stop offset="0" stop-color="#5f8fb3"/>
      <stop offset="0.6" stop-color="#c3c4bb"/>
      <stop offset="1" stop-color="#fbd39a"/>
    </linearGradient>
  </defs>
  <rect fill="url(#evening)" x="-900" y="-600" width="3000" height="900"/>
  <circle class="sun halo" cx="700" cy="104" r="46"/>
  <circle class="sun" cx="700" cy="104" r="24"/>
  <rect class="gloom" x="-900" y="-600" width="3000" height="900" opacity={storm * 0.8}/>
  <g class="clouds" style.translate="{storm * 1150.0}px">
    <path class="far-cloud" d={cloud_bank(330.0, 1)}/>
    <path class="near-cloud" d={cloud_bank(210.0, 2)}/>
  </g>
}

// A bank of cloud whose underside billows down from its leading edge at `front`.
fn cloud_bank(front: F64, salt: Int) -> Text {
  var outline = "M {front + 260.0} -600 L {front} -10"
  for i in 1..=26 {
    y = min(F64(i) * 17.0, 92.0 - F64(salt) * 20.0) + scatter(i, salt) * 20.0 - 10.0
    outline.add(" A 66 52 0 0 1 {front - F64(i) * 92.0 + scatter(i, salt + 7) * 24.0} {y}")
  }

  outline + " V -600 Z"
}

pub view Distance(storm: F64) {
  <rect class="far-sea" x="-900" y={horizon} width="3000" height="80"/>
  <path
    class="far-hill"
    d="M 470 196 Q 660 128 850 134 T 1120 96 T 1500 70 T 2100 90 V 240 H 470 Z"
  />
  <path class="skerry" d="M 20 168 l 22 -12 l 20 -5 h 34 l 16 9 l 30 8 z"/>
  <linearGradient id="beam">
    <stop offset="0" stop-color="#ffeeb0"/>
    <stop offset="1" stop-color="#ffeeb0" stop-opacity="0"/>
  </linearGradient>
  <g transform="translate(78 152)">
    <path class="beam" fill="url(#beam)" d="M 0 -42 l 260 -26 v 48 z" opacity={storm * 0.8}/>
    <path class="tower" d="M -7 0 l 3 -38 h 8 l 3 38 z"/>
    <path class="tower-band" d="M -5.8 -14 l 0.8 -10 h 10 l 0.8 10 z M -6 -46 l 6 -6 l 6 6 z"/>
    <rect class="lamp" x="-4" y="-46" width="8" height="8"/>
  </g>
}

pub view Cottages() {
  <path class="turf" d="M {wall_x} 142 H 2100 V 260 H {wall_x} Z"/>
  <rect class="sea-wall" x={wall_x} y="136" width="16" height="100" rx="3"/>
  for i in 0..8 {
    height = 36.0 + scatter(i, 3) * 22.0
    <g class.slate={i % 3 == 1} transform="translate({wall_x + 78.0 + F64(i) * 76.0} 143)">
      <rect class="chimney" x="12" y={-height - 26.0} width="8" height="20"/>
      <rect class="house" x="-29" y={-height} width="58" height={height}/>
      <path class="gable" d="M -34 {1.0 - height} l 10 -20 h 48 l 10 20 z"/>
      <rect class="door" x="-19" y="-21" width="12" height="21"/>
      <rect class="lamp" x="4" y="-25" width="13" height="12"/>
    </g>
  }
}
