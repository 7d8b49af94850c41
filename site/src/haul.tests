import ./helpers { chart_of, charted }

fn hauled(chart: Str, leader: Int = 0) -> Text {
  beach = charted(chart)
  if not 0 <= leader < beach.boats.size { panic("there's no such boat") }
  chart_of(haul(beach, leader))
}

test "a hull goes two rows, and its rollers one" {
  expect hauled(".aAaA...........") == "...AaAa........."
}

test "a roller at the bow goes under it, and one at the stern drops out" {
  expect hauled(".AaAa|..........") == "..|aAaA........."
}

test "a roller one row ahead of the bow is nudged along, and one further off is left" {
  expect hauled(".aAaA.|.........") == "...AaAa|........"
  expect hauled(".aAaA..|........") == "...AaAa|........"
}

test "a pile of rollers at the bow is shoved along" {
  expect hauled(".aAaA|||........") == "...AaAA||......."
}

test "a boat that would tip isn't hauled" {
  expect hauled(".AaaA...........") fails :tips(0, :aft)
  expect hauled(".aAAa...........") fails :tips(0, :fore)
  expect hauled(".aAaAa..........") fails :tips(0, :fore)
}

test "a boat that has already tipped isn't hauled, even if it would end up balanced" {
  expect hauled(".aaAA...........") fails :tips(0, :aft)
  expect hauled(".AAaa|..........") fails :tips(0, :fore)
}

test "a haul passes along a chain of shared rollers, from either end" {
  before = """
    .aAaA...........
      | |
    .bBBBbB.........
       |  |
    .ccCccC.........

    .dDdD...........
    """
  after = """
    ...AaAa.........
       | |
    ...BBBbBb.......
        |  |
    ...cCccCc.......

    .dDdD...........
    """
  expect hauled(before, leader: 0) == after
  expect hauled(before, leader: 2) == after
}

test "a haul is refused if it would tip a neighbour that it drags" {
  chart = """
    .aAaA...........
        |
    ...bBbb.........
    """
  expect hauled(chart) fails :tips(1, :fore)
}

test "a shared roller leaves behind a boat whose bow it only lies against" {
  before = """
    ....aAaA........
         |
    .bBbB|..........
    """
  after = """
    ......AaAa......
          |
    .bBbB.|.........
    """
  expect hauled(before) == after
}

test "a long roller can't be hauled through a post" {
  chart = """
    .aAaA...........
        |o
    ....|...........
    """
  expect hauled(chart) fails :roller_meets_post(1)
}

test "a roller can't be driven under a boat that stands still" {
  chart = """
    .aAaA...........
        |
    ....|bbbb.......
    """
  expect hauled(chart) fails :roller_meets_stern(1, 1)
}

test "nothing is hauled into another boat, or past the top of the beach" {
  expect hauled(".aAaA.bbbb......") fails :boat_meets_boat(0)
  expect hauled("...........aAaA.") fails :boat_at_wall(0)
  expect hauled("..........aAaA||") fails :roller_at_wall(3)
  expect hauled("..........aAaA..") == "............AaAa"
}
