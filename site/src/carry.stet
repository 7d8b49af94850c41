// Carries one roller to another place. This stops before loose rollers roll away.
import ./beach { Beach, Lane, Roller, Row, rows }
import ./laws { is_lawful_carry }

pub type Hitch = pinned | no_room

// The crew can prop up a boat that's above the tide mark, so only the others pin their rollers.
pub fn is_pinned(beach: Beach, roller: Roller) -> Bool {
  beach.boats.any(boat => boat.rests_on(roller) and not boat.is_safe())
}

pub fn carry(beach: Beach, index: Int, lane: Lane, row: Row) -> Beach fails Hitch {
  proved require 0 <= index < beach.rollers.size
  claim if succeeds { is_lawful_carry(beach, result, index, lane, row) }
  claim every other: Beach {
    if is_lawful_carry(beach, other, index, lane, row) { succeeds and result == other }
  }

  if is_pinned(beach, beach.rollers[index]) { fail Hitch.pinned }
  place = Roller { ..beach.rollers[index], lane, row }
  if not beach.has_room_for(index, place) { fail Hitch.no_room }
  var carried = beach
  carried.put_roller(index, place)
  carried
}

// Every place where this roller could be put down.
pub fn open_places(beach: Beach, index: Int) -> List<Roller> {
  claim every it: Roller {
    if is_open_place(beach, index, it) { result.has(it) }
  }

  var places = List<Roller>()
  for lane in 0..beach.lanes {
    for row in 0..rows {
      invariant every it: Roller {
        if is_open_place(beach, index, it)
            and (it.lane < lane or (it.lane == lane and it.row < row)) {
          places.has(it)
        }
      }

      place = Roller { ..beach.rollers[index], lane, row }
      if beach.has_room_for(index, place) { places.push(place) }
    }
  }

  places
}

// The places where something would catch this roller, apart from the one that it's in.
pub fn resting_places(beach: Beach, index: Int) -> List<Roller> {
  claim every it: Roller {
    if is_resting_place(beach, index, it) { result.has(it) }
  }

  open_places(beach, index)
    .filter(place => place != beach.rollers[index] and not beach.would_roll(index, place))
}

spec fn is_open_place(beach: Beach, index: Int, place: Roller) -> Bool {
  0 <= index < beach.rollers.size
    and place.span == beach.rollers[index].span
    and beach.has_room_for(index, place)
}

pub spec fn is_resting_place(beach: Beach, index: Int, place: Roller) -> Bool {
  is_open_place(beach, index, place)
    and place != beach.rollers[index]
    and not beach.would_roll(index, place)
}
