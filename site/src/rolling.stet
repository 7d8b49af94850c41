// Rollers that nothing rests on roll downhill until something catches them.
import ./beach { Beach, rows }
import ./laws { has_rolled_lawfully_so_far, is_at_rest, is_lawful_rolling }

pub fn settled(start: Beach) -> Beach {
  claim terminates
  claim is_lawful_rolling(start, result)
  claim every other: Beach {
    if is_lawful_rolling(start, other) { result == other }
  }

  var beach = start
  while next_to_roll(beach) is some(i) {
    decreases beach.rollers.sum(roller => roller.row)

    // Every law but being caught holds at each row of the way.
    invariant has_rolled_lawfully_so_far(start, beach)

    rolling = beach.rollers[i]
    beach.put_roller(i, rolling.at(rolling.row - 1))
  }

  prove every other: Beach {
    if is_lawful_rolling(start, other) { beach == other }
  } by {
    rollings_agree_below(start, beach, other, rows)
  }

  beach
}

// A log is stopped only by what lies below it, so this works up from the water a row at a time.
pub proof fn rollings_agree_below(start: Beach, one: Beach, other: Beach, row: Int) {
  require is_lawful_rolling(start, one) and is_lawful_rolling(start, other)
  claim every r, roller in start.rollers {
    if roller.row < row { one.rollers[r] == other.rollers[r] }
  }

  if row > 0 { rollings_agree_below(start, one, other, row - 1) }
}

pub fn next_to_roll(beach: Beach) -> Int? {
  claim (result is none) == is_at_rest(beach)

  for i, roller in beach.rollers {
    if beach.would_roll(i, roller) { return i }
  }

  none
}
