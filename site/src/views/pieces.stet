// The boats, logs and posts, seen from above. The game, the builder and the help all draw these.
import ../beach { Beach }
import ../geometry { lane_middle, lane_size, row_size, shore_x, x_of, y_of }
import ../motion { Spot }
import ../words { boat_name }

// From a hull's keel to the outside of its gunwale.
pub const half_beam = 31.0

// The outline of a hull whose stern is at the origin.
pub fn hull_outline(length: Int) -> Text {
  bow = F64(length) * row_size - 4.0
  "M 4 0 C 4 -20 12 -27 44 -27 H {bow - 84.0} C {bow - 42.0} -27 {bow - 14.0} -16 {bow} 0"
    + " C {bow - 14.0} 16 {bow - 42.0} 27 {bow - 84.0} 27 H 44 C 12 27 4 20 4 0 Z"
}

// `stern` is a row, which needn't be whole while she's moving.
pub fn hull_placement(stern: F64, lane: Int, lanes: Int) -> Text {
  "translate({x_of(stern)} {lane_middle(lane, lanes)})"
}

// The deck is partly clear, so that the rollers show through it.
pub view Hull(number: Int, length: Int) {
  live bow = F64(length) * row_size
  live outline = hull_outline(length)

  <path class="shadow" d={@outline} transform="translate(4 6)"/>
  <path class="deck" d={@outline}/>
  <path class="planks" d="M 12 -12 H {@bow - 30.0} M 6 0 H {@bow - 8.0} M 12 12 H {@bow - 30.0}"/>
  <path class="gunwale" d={@outline}/>
  <path class="trim" d={@outline}/>
  <path
    class="coil"
    d="M {@bow - 34.0} 0 a 2 2 0 0 1 4 0 a 4 4 0 0 1 -8 0 a 6 6 0 0 1 12 0 H {@bow}"
  />
  <text class="name" class.tight={length <= 3} x={@bow / 4.0 - 2.0} y="5">{boat_name(number)}</text>
  <g transform="translate({@bow / 2.0} 0)">
    <rect class="thwart" x="-4" y="-27" width="8" height="54"/>
    <circle class="mast" r="14"/>
    <text class="number" y="5.5">"{number + 1}"</text>
  </g>
}

pub fn log_length(span: Int) -> F64 { F64(span) * lane_size - 16.0 }

pub fn log_placement(spot: Spot, span: Int, lanes: Int) -> Text {
  "translate({x_of(spot.row + 0.5)} {y_of(spot.lane + F64(span) / 2.0, lanes)})"
}

// A log whose middle is at the origin. `row` turns its bark as it rolls.
pub view Timber(span: Int, row: F64) {
  live half = log_length(span) / 2.0

  <rect class="shadow" x="-11" y={3.0 - @half} width="28" height={2.0 * @half} rx="7"/>
  <rect class="bark" x="-14" y={-@half} width="28" height={2.0 * @half} rx="6"/>
  <rect class="shine" x="-9" y={2.0 - @half} width="8" height={2.0 * @half - 4.0} rx="4"/>
  for ridge in 0..5 {
    angle = row * 3.0 + F64(ridge) * 1.257
    <path
      class="ridge"
      d="M {12.0 * angle.sin()} {6.0 - @half} V {@half - 6.0}"
      opacity={max(0.0, angle.cos())}
      stroke-dashoffset={ridge * 17}
    />
  }
  <path class="cut" d="M -10 {2.5 - @half} h 20 M -10 {@half - 2.5} h 20"/>
}

// A log takes presses all over its squares, to be easy to hit. But where a hull lies on it, it
// takes only those inside its outline, and leaves the rest to the boat.
pub view LogTarget(span: Int, is_loaded: Bool) {
  live length = F64(span) * lane_size
  live margin = if is_loaded { lane_size / 2.0 - half_beam } else { lane_size / 2.0 }

  <rect class="target" x="-17" y={-@length / 2.0} width="34" height={@length}/>
  for lane in 0..span {
    top = F64(lane) * lane_size - @length / 2.0
    for side, y in [top, top + lane_size - @margin] key side {
      <rect class="target" x={-row_size / 2.0} y={y} width={row_size} height={@margin}/>
    }
  }
}

pub view Posts(beach: Beach) {
  for stake in 0..=4 * beach.lanes {
    <circle class="stake" cx={shore_x + 4.0} cy={y_of(F64(stake) / 4.0, beach.lanes)} r="6"/>
  }

  for i, post in beach.posts key i {
    <g
      class="post"
      transform="translate({x_of(F64(post.row) + 0.5)} {y_of(F64(post.lane), beach.lanes)})"
    >
      <circle class="shadow" cx="4" cy="5" r="13"/>
      <circle class="post-side" r="12"/>
      <circle class="post-top" r="6"/>
    </g>
  }
}
