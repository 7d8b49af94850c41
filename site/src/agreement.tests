// Compares the game's moves with the slow model's.
import ./beach { Beach }
import ./haul { haul }
import ./helpers { every_move }
import ./levels { levels }
import ./model { Model, model_of }
import ./moves { Move, try_move }
import ./random_beaches { random_beach }
import ./rolling { settled }
import ./solver { possible_steps }

fn real_haul(beach: Beach, leader: Int) -> Model? {
  if not 0 <= leader < beach.boats.size { panic("there's no such boat") }
  model_of(haul(beach, leader) catch _ { return none })
}

fn real_move(beach: Beach, move: Move) -> Model? {
  model_of((try_move(beach, move) catch _ { return none }).after)
}

fn expect_hauls_agree(beach: Beach) {
  for leader in 0..beach.boats.size {
    expect real_haul(beach, leader) == model_of(beach).hauled(leader)
  }
}

fn expect_moves_agree(beach: Beach) {
  model = model_of(beach)
  strays: List<Move> = [
    :haul(-1),
    :haul(beach.boats.size),
    :carry(-1, 0, 0),
    :carry(beach.rollers.size, 0, 0),
    :carry(0, 3, 15),
  ]

  for move in every_move(beach) + strays {
    expect (move, real_move(beach, move)) == (move, model.after(move))
  }
}

// Most possible moves are carries, so half the time this picks among the hauls.
fn positions_along(start: Beach, choices: [u8]) -> List<Beach> {
  var positions: List<Beach> = [start]
  for choice in choices {
    steps = possible_steps(positions[positions.size - 1])
    hauls = steps.filter(step => step.move is :haul(_))
    options = if choice % 2 == 0 and not hauls.is_empty() { hauls } else { steps }
    if options.is_empty() { break }
    positions.push(options[choice / 2 % options.size].after)
  }

  positions
}

test "every haul along a random game agrees with the model" (level: u8, choices: List<u8>) {
  for beach in positions_along(levels[level % levels.size].beach(), choices) {
    expect_hauls_agree(beach)
  }
}

test "every move from the end of a random game agrees with the model" (
  level: u8,
  choices: List<u8>,
) {
  positions = positions_along(levels[level % levels.size].beach(), choices)
  expect_moves_agree(positions[positions.size - 1])
}

test "rolling, hauls and carries on a random beach agree with the model" (seed: u32) {
  beach = random_beach(seed)
  expect model_of(settled(beach)) == model_of(beach).rolled()
  expect_hauls_agree(beach)
  expect_moves_agree(settled(beach))
}

fn how_it_goes(beach: Beach, leader: Int) -> Text {
  if not 0 <= leader < beach.boats.size { panic("there's no such boat") }
  after = haul(beach, leader) catch snag {
    return match snag {
      :tips(boat, _) => if boat == leader { "tips" } else { "tips another" }
      :boat_at_wall(_) => "boat at wall"
      :boat_meets_boat(_) => "boat meets boat"
      :roller_at_wall(_) => "log at wall"
      :roller_meets_post(_) => "log meets post"
      :roller_meets_stern(_, _) => "log meets stern"
    }
  }

  if after.boats.count(boat => not beach.boats.has(boat)) > 1 {
    "drags another"
  } else {
    "goes alone"
  }
}

// The comparison would show little if random beaches never met some of the rules.
test "hauls on random beaches go in every possible way, and agree with the model" {
  var seen = Map<Text, Int>()
  for seed in 0..3000 {
    beach = random_beach(seed)
    expect_hauls_agree(beach)
    for leader in 0..beach.boats.size { seen.get_or_insert(how_it_goes(beach, leader), 0) += 1 }
  }

  expect seen.size == 9 and seen.all((_, count) => count >= 10)
}
