import ./helpers { chart_of, charted }

fn after_rolling(chart: Str) -> Text { chart_of(settled(charted(chart))) }

test "rollers pile up against the posts at the water's edge" {
  expect after_rolling("....|.....|....|") == "|||............."
}

test "a bow catches a roller, and a hull holds those under it" {
  expect after_rolling("..|aAaA....|....") == "|..aAaA|........"
}

test "a post catches a long roller, and lets a short one by" {
  before = """
    ........|...|...
         o      |
    ............|...
    """
  after = """
    |.....|.........
         o|
    ......|.........
    """
  expect after_rolling(before) == after
}

test "a long roller is caught by a boat in either of its lanes" {
  before = """
    ............|...
                |
    .aaaa.......|...
    """
  after = """
    .....|..........
         |
    .aaaa|..........
    """
  expect after_rolling(before) == after
}
