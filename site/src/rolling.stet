// Rollers that nothing rests on roll downhill until something catches them.
import ./beach { Beach, Roller }

pub fn settled(start: Beach) -> Beach {
  claim terminates
  claim result.is_at_rest()
  claim result.lanes == start.lanes and result.posts == start.posts and result.boats == start.boats
  claim result.rollers.size == start.rollers.size
  claim every i, roller in start.rollers { has_rolled(start, roller, result.rollers[i]) }

  var beach = start
  while beach.rollers.find_where(roller => beach.would_roll(roller)) is some(i) {
    decreases beach.rollers.sum(roller => roller.row)

    rolling = beach.rollers[i]
    beach.put_roller(i, rolling.at(rolling.row - 1))
  }

  beach
}

// A loaded roller stays where it is. Any other goes straight downhill, and never through a post or
// a hull.
pub spec fn has_rolled(beach: Beach, from: Roller, to: Roller) -> Bool {
  to.lane == from.lane
    and to.span == from.span
    and to.row <= from.row
    and (if beach.is_loaded(from) { to == from } else { true })
    and every row in to.row..from.row {
      not beach.is_loaded(from.at(row)) and not from.at(row).hits_any(beach.posts)
    }
}
