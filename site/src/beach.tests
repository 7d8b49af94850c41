fn bare_side_with(length: Int, roller_rows: [Int]) -> Side? {
  rollers = roller_rows.map(row => Roller { lane: 0, span: 1, row })
  Boat { lane: 0, stern: 2, length }.bare_side(rollers)
}

test "a hull needs a roller under each half" {
  expect bare_side_with(4, [3, 4]) is none
  expect bare_side_with(4, [2, 5]) is none
  expect bare_side_with(4, [2, 3, 6]) == :fore
  expect bare_side_with(4, [1, 4, 5]) == :aft
}

test "a roller under the very middle is on neither side" {
  expect bare_side_with(5, [3, 5]) is none
  expect bare_side_with(5, [3, 4]) == :fore
  expect bare_side_with(5, [4, 5]) == :aft
}

test "a boat is safe only once its stern is past the tide mark" {
  expect not Boat { lane: 0, stern: 7, length: 6 }.is_safe()
  expect Boat { lane: 0, stern: 8, length: 4 }.is_safe()
}

test "a post is in the way only of a roller that lies on both sides of it" {
  posts = [Post { lane: 1, row: 3 }]
  expect Roller { lane: 0, span: 2, row: 3 }.hits_any(posts)
  expect not Roller { lane: 1, span: 2, row: 3 }.hits_any(posts)
  expect not Roller { lane: 0, span: 1, row: 3 }.hits_any(posts)
}
