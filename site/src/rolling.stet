// Rollers that nothing rests on roll downhill until something catches them.
import ./beach { Beach }
import ./laws { is_lawful_rolling }

pub fn settled(start: Beach) -> Beach {
  claim terminates
  claim is_lawful_rolling(start, result)

  var beach = start
  while next_to_roll(beach) is some(i) {
    decreases beach.rollers.sum(roller => roller.row)

    rolling = beach.rollers[i]
    beach.put_roller(i, rolling.at(rolling.row - 1))
  }

  beach
}

fn next_to_roll(beach: Beach) -> Int? {
  for i, roller in beach.rollers {
    if beach.would_roll(i, roller) { return i }
  }

  none
}
