import ./model { model_of }
import ./random_beaches { random_beach }
import ./rolling { settled }

test "an outline is red just when the haul would be refused, and otherwise has what would move" (
  seed: u32,
) {
  beach = settled(random_beach(seed))
  model = model_of(beach)
  for leader in 0..beach.boats.size {
    forecast = forecast_haul(beach, leader)
    expect (forecast.snag is none) == (model.hauled(leader) is not none)
    after = model.hauled(leader) else continue
    var boats = List<Boat>(), logs = List<Roller>()
    for i, piece in model.pieces {
      if after.pieces[i] == piece { continue }
      if piece.is_hull {
        boats.push(beach.boats[i])
      } else {
        logs.push(beach.rollers[i - beach.boats.size])
      }
    }

    expect forecast.boats == boats and forecast.rollers == logs
  }
}
