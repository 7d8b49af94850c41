test "a chart gives its boats, rollers and posts" {
  chart = """
    .aAaA|..........
      | |    o
    ..BbBbb...|.....
    """
  beach = read_chart(chart) else panic("the chart was refused")
  expect beach.lanes == 2
  expect beach.posts == [Post { lane: 1, row: 9 }]
  expect beach.boats
    == [Boat { lane: 0, stern: 1, length: 4 }, Boat { lane: 1, stern: 2, length: 5 }]
  expect beach.rollers == [
    Roller { lane: 0, span: 2, row: 2 },
    Roller { lane: 0, span: 2, row: 4 },
    Roller { lane: 0, span: 1, row: 5 },
    Roller { lane: 1, span: 1, row: 10 },
  ]
}

test "a chart is refused if something is off the beach, or two hulls are in one place" {
  expect read_chart("............aaaa") is not none
  expect read_chart(".............aaaa") is none
  expect read_chart("................|") is none
  expect read_chart("aabab...........") is none
}
