// Where things go in the drawings. x runs uphill from the sea, and y runs across the lanes.
import ./beach { rows, tide_mark }

pub const width = 1240.0
pub const plan_height = 456.0
pub const row_size = 56.0
pub const lane_size = 104.0

pub const shore_x = 150.0
pub const tide_x: F64 = x_of(F64(tide_mark))
pub const wall_x: F64 = x_of(F64(rows))

// The downhill edge of a row.
pub fn x_of(row: F64) -> F64 { shore_x + row * row_size }

// The first edge of a lane. However many lanes there are, they're in the middle of the plan.
pub fn y_of(lane: F64, lanes: Int) -> F64 {
  plan_height / 2.0 + (lane - F64(lanes) / 2.0) * lane_size
}

pub fn lane_middle(lane: Int, lanes: Int) -> F64 { y_of(F64(lane) + 0.5, lanes) }

pub data Point { x: F64, y: F64 }

pub fn Point.distance_to(self, other: Point) -> F64 { (@x - other.x).hypot(@y - other.y) }

// In a tall window the plan is stood upright, with the sea at the bottom and its ends trimmed.
pub type Framing = wide | upright

const upright_top = 1166.0
const upright_length = 1066.0

pub fn Framing.view_box(self) -> Text {
  if self == :wide { "0 0 {width} {plan_height}" } else { "0 0 {plan_height} {upright_length}" }
}

pub fn Framing.transform(self) -> Text? {
  if self == :wide { none } else { "translate(0 {upright_top}) rotate(-90)" }
}

// The point of the plan that's under a pointer. The plan is centered in its element, and scaled to
// fit it.
pub fn Framing.point_under(self, event: PointerEvent) -> Point {
  (right, down) = (event.x - event.width / 2.0, event.y - event.height / 2.0)
  if self == :wide {
    scale = min(event.width / width, event.height / plan_height)
    Point { x: width / 2.0 + right / scale, y: plan_height / 2.0 + down / scale }
  } else {
    scale = min(event.width / plan_height, event.height / upright_length)
    Point {
      x: upright_top - upright_length / 2.0 - down / scale,
      y: plan_height / 2.0 + right / scale,
    }
  }
}

// A number from 0 to 1 that looks random but never changes, for scattering pebbles and the like.
pub fn scatter(index: Int, salt: Int) -> F64 {
  wave = (F64(index) * 12.9898 + F64(salt) * 78.233).sin() * 43758.5453
  wave - wave.floor()
}
