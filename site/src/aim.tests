import ./model { model_of }
import ./random_beaches { random_beach }
import ./rolling { settled }

test "a log's marked places are all allowed, and lead to everything that carrying it could" (
  seed: u32,
) {
  beach = settled(random_beach(seed))
  model = model_of(beach)
  for log in 0..beach.rollers.size {
    offered = destinations(beach, log).map(place => model.after(carry_to(log, place)))
    expect not offered.has(none)
    for lane in 0..beach.lanes {
      for row in 0..rows {
        outcome = model.after(:carry(log, lane, row))
        expect outcome is none or offered.has(outcome)
      }
    }
  }
}

test "a log that's dropped near the middle of an open place goes to that place" (seed: u32) {
  beach = settled(random_beach(seed))
  for log in 0..beach.rollers.size {
    for place in open_places(beach, log) {
      x = x_of(F64(place.row) + 0.5)
      y = y_of(F64(place.lane) + F64(place.span) / 2.0, beach.lanes)
      for (right, down) in [(-27.0, -51.0), (27.0, 51.0)] {
        expect place_at(beach, log, Point { x: x + right, y: y + down }) == place
      }
    }
  }
}
