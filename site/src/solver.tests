import ./helpers { charted, every_move }
import ./levels { levels }

// Tries every roller in every place, a move at a time, with none of the solver's short cuts.
fn fewest_moves_plainly(start: Beach) -> Int? {
  var reached: List<Beach> = [start], seen = Set.of([layout_of(start)]), count = 0
  while not reached.is_empty() {
    if reached.any(beach => beach.is_fleet_safe()) { return count }
    var next = List<Beach>()
    for beach in reached {
      for move in every_move(beach) {
        step = try_move(beach, move) catch _ { continue }
        if seen.has(layout_of(step.after)) { continue }
        seen.add(layout_of(step.after))
        next.push(step.after)
      }
    }

    reached = next
    count += 1
  }

  none
}

test "a plain search agrees with every level's par" {
  set_time_limit(120s)
  for level in levels { expect fewest_moves_plainly(level.beach()) == level.par }
}

test "there's no rescue within too few moves" {
  expect shortest_rescue(levels[0].beach(), 5) is not none
  expect shortest_rescue(levels[0].beach(), 4) is none
}

test "there's no rescue for a boat that can never be balanced" {
  expect shortest_rescue(charted("|AaaA..........."), 99) is none
}

test "a fleet that's safe needs no moves" {
  expect shortest_rescue(charted("........aaaa...."), 0) == []
}

test "a search that's cut short gives up, and doesn't say that there's no rescue" {
  beach = levels[9].beach()
  expect shortest_rescue(beach, 15, most: 1000) fails TooLarge {}
  expect shortest_rescue(beach, 15, most: 2000)?.size == 11
}
