import ./beach { Beach }
import ./designs { lee_shore, sparing }
import ./game { replay }
import ./helpers { chart_of }
import ./rolling { settled }
import ./solver { shortest_rescue }

test "a level is drawn truly, and starts with every boat balanced and nothing rolling" {
  for level in levels {
    expect level.source == :chart(chart_of(level.beach()))
    expect level.beach().boats.all(boat => boat.bare_side(level.beach().rollers) is none)
    expect settled(level.beach()) == level.beach()
  }
}

test "a level can be won in par, and in no fewer moves" {
  set_time_limit(120s)
  for level in levels {
    moves = shortest_rescue(level.beach(), level.limit()) else panic("{level.name} can't be won")
    expect (level.name, moves.size) == (level.name, level.par)
    expect replay(level.beach(), level.limit(), moves).outcome() == :won
  }
}

test "par earns three stars, and the limit one" {
  level = levels[0]
  expect (level.par, level.limit()) == (5, 9)
  expect [5, 6, 7, 8, 9].map(moves => level.stars_for(moves)) == [3, 2, 2, 1, 1]
}

test "a win that uses up to half of the spare moves, rounded down, earns two stars" {
  (spare_moves, stars) =
    each((0, "3"), (1, "31"), (2, "321"), (3, "3211"), (5, "322111"), (8, "322221111"))

  level = own_level("Lee Shore", sparing(spare_moves, lee_shore()), 7)
  var earned = ""
  for moves in 7..=level.limit() { earned.add("{level.stars_for(moves)}") }
  expect earned == stars
}

const number_words: List<Text> = [
  "no", "one", "two", "three", "four", "five", "six", "seven", "eight", "nine", "ten", "eleven",
  "twelve",
]

// These look like numbers, but count nothing on the beach.
const figures_of_speech: List<Text> = [
  "out of one boat", "a short one", "the one in front", "home as one",
]

// The true number, for the words that follow a number. It's none if they're new to this test.
fn true_count(beach: Beach, words: [Str]) -> Int? {
  (boats, logs) = (beach.boats, beach.rollers)
  shared_logs = logs.filter(log => boats.count(boat => boat.rests_on(log)) > 1)
  match words {
    ["boats", "share", "a", "lane", ..] =>
      boats.count(boat => boats.count(other => other.lane == boat.lane) > 1)
    ["boat", "is", "on", "her", "own", ..] | ["out"] =>
      boats.count(boat => not shared_logs.any(log => boat.rests_on(log)))
    ["hulls", ..] => boats.count(boat => shared_logs.any(log => boat.rests_on(log)))
    ["more"] => {
      biggest = try boats.max_by(boat => boat.length)
      logs.count(log => biggest.rests_on(log))
    }
    ["boat" | "boats", ..] | ["s", "company"] | ["can", "t", "go", "together"] => boats.size
    ["log" | "logs", ..] => logs.size
    else => none
  }
}

test "every number that a beach's name or advice gives is true of that beach" {
  var checked = 0
  for level in levels {
    for text in [level.name, level.advice] {
      var plain = text.lower_ascii()
      for mark in [",", ".", "'", "-"] { plain = plain.replace(mark, " ") }
      for figure in figures_of_speech { plain = plain.replace(figure, "") }
      words = plain.words().list()
      for at, word in words {
        given = word.to_int() else number_words.find(word) else continue
        expect (text, some(given)) == (text, true_count(level.beach(), words[at + 1..]))
        checked += 1
      }
    }
  }

  expect checked == 10
}
