// Looks ahead at a move without making it.
import ./beach { Beach, Boat, Roller }
import ./convoy { convoy_of }
import ./haul { Snag, haul }
import ./moves { Move, try_move }

// What a haul would set moving, as it lies now, and what would stop it.
pub data Forecast { boats: List<Boat> = [], rollers: List<Roller> = [], snag: Snag? = none }

pub fn forecast_haul(beach: Beach, leader: Int) -> Forecast {
  var forecast = Forecast {}
  if not 0 <= leader < beach.boats.size { return forecast }
  convoy = convoy_of(beach, leader)
  for b, boat in beach.boats {
    if convoy.boats[b] { forecast.boats.push(boat) }
  }

  for r, roller in beach.rollers {
    if convoy.rollers[r] { forecast.rollers.push(roller) }
  }

  _ = haul(beach, leader) catch snag { forecast.snag = snag }
  forecast
}

// Where a move would leave this roller, or none if the move would be refused.
pub fn landing(beach: Beach, move: Move, roller: Int) -> Roller? {
  step = try_move(beach, move) catch _ { return none }
  step.after.rollers[roller]
}
