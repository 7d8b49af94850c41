import ./carry { resting_places }
import ./helpers { chart_of, charted }

fn after(chart: Str, move: Move) -> Text { chart_of(try_move(charted(chart), move).after) }

test "a roller that drops out of one boat rolls down to the bow of the next" {
  expect after("bbbb....AaAa|...", :haul(0)) == "bbbb|.....aAaA.."
}

test "a carried roller rolls down from where it's put" {
  expect after("|aAaA...........", :carry(0, 0, 14)) == ".aAaA|.........."
}

test "taking a roller from the bottom of a pile lets the rest roll" {
  expect after("||.aAaA.........", :carry(0, 0, 7)) == "|..aAaA|........"
}

test "a boat pins its rollers until it's above the tide mark" {
  expect after(".......aAaA.....", :carry(0, 0, 0)) fails :hitch(:pinned)
  expect after("........aAaA....", :carry(0, 0, 0)) == "|.......aaaA...."
}

test "a shared roller is pinned while either boat is in danger" {
  chart = """
    ........aAaa....
             |
    ......bbbB......
    """
  expect after(chart, :carry(0, 0, 0)) fails :hitch(:pinned)
}

test "a roller can't be put on a hull, a post or a roller, or over the edge" {
  chart = """
    |..aaaa.........
    |        o
    |......|........
    """
  expect after(chart, :carry(0, 0, 4)) fails :hitch(:no_room)
  expect after(chart, :carry(0, 0, 9)) fails :hitch(:no_room)
  expect after(chart, :carry(0, 0, 7)) fails :hitch(:no_room)
  expect after(chart, :carry(0, 1, 12)) fails :hitch(:no_room)
}

test "a carry that leaves the beach as it was isn't a move" {
  expect after("|....aAaA.......", :carry(0, 0, 3)) fails :changes_nothing
  expect after("||...aAaA.......", :carry(0, 0, 2)) fails :changes_nothing
}

test "a move that names nothing is refused" {
  expect after(".aAaA...........", :haul(1)) fails :no_such_thing
  expect after(".aAaA...........", :carry(-1, 0, 9)) fails :no_such_thing
}

test "a roller can rest at the water, a bow or a post" {
  beach = charted("""
    |..aaaa.........
    |          o
    |...............

    ................
    """)
  places = resting_places(beach, 0).map(place => (place.lane, place.row))
  expect places == [(0, 7), (0, 12), (1, 0)]
}
