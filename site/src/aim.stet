// Works out where someone means to put a log.
import ./beach { Beach, Roller, rows }
import ./carry { open_places, resting_places }
import ./forecast { landing }
import ./geometry { Point, lane_size, row_size, shore_x, x_of, y_of }
import ./motion { Spot }
import ./moves { Move }

// Where a roller is if its middle is at this point.
pub fn spot_at(point: Point, span: Int, lanes: Int) -> Spot {
  Spot {
    lane: (point.y - y_of(0.0, lanes)) / lane_size - F64(span) / 2.0,
    row: (point.x - shore_x) / row_size - 0.5,
  }
}

pub fn middle_of(roller: Roller, lanes: Int) -> Point {
  Point {
    x: x_of(F64(roller.row) + 0.5),
    y: y_of(F64(roller.lane) + F64(roller.span) / 2.0, lanes),
  }
}

// The first open place at or above the point, so that a log dropped on a hull goes to its bow. It's
// none if the point is well off the lanes.
pub fn place_at(beach: Beach, index: Int, point: Point) -> Roller? {
  span = beach.rollers[index].span
  spot = spot_at(point, span, beach.lanes)
  across = spot.lane + F64(span) / 2.0
  if not (-0.5 <= across <= F64(beach.lanes) + 0.5 and -1.5 <= spot.row <= F64(rows)) {
    return none
  }

  lane = spot.lane.round().to_int_clamped(0, beach.lanes - span)
  row = spot.row.round().to_int_clamped(0, rows - 1)
  open_places(beach, index).first_where(place => place.lane == lane and place.row >= row)
}

pub fn carry_to(index: Int, place: Roller) -> Move { :carry(index, place.lane, place.row) }

// The resting places that it would be a real move to carry this roller to.
pub fn destinations(beach: Beach, index: Int) -> List<Roller> {
  resting_places(beach, index)
    .filter(place => landing(beach, carry_to(index, place), index) is not none)
}
