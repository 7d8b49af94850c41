import ./game { replay }
import ./helpers { chart_of }
import ./rolling { settled }
import ./solver { shortest_rescue }

test "a level is drawn truly, and starts with every boat balanced and nothing rolling" {
  for level in levels {
    expect chart_of(level.beach()) == level.chart
    expect level.beach().boats.all(boat => boat.bare_side(level.beach().rollers) is none)
    expect settled(level.beach()) == level.beach()
  }
}

test "a level can be won in par, and in no fewer moves" {
  set_time_limit(120s)
  for level in levels {
    moves = shortest_rescue(level.beach(), level.limit()) else panic("{level.name} can't be won")
    expect (level.name, moves.size) == (level.name, level.par)
    expect replay(level.beach(), level.limit(), moves).outcome() == :won
  }
}

test "par earns three stars, and the limit one" {
  level = levels[0]
  expect (level.par, level.limit()) == (5, 9)
  expect [5, 6, 7, 8, 9].map(moves => level.stars_for(moves)) == [3, 2, 2, 1, 1]
}
