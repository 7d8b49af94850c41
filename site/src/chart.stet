// Reads a beach from a drawing, with the water on the left. Each lane has a line, and so does the
// gap between two lanes.
//
//     .aAaA|..........     A letter is a hull, and a capital is a hull with a roller under it.
//       | |    o           A bar is a roller, and in a gap it makes one roller of two lanes.
//     .bBbB...........     An o is a post.
import ./beach { Beach, Boat, Post, Roller, is_orderly, most_lanes, rows }

// Returns none if two things are in one place, or something is off the beach.
pub fn read_chart(chart: Str) -> Beach? {
  lines = chart.lines()
  lanes = (lines.size + 1) / 2
  if lines.size >= 2 * most_lanes or lines.any(line => line.size > rows) { return none }
  (posts, boats, rollers) = (find_posts(lines), find_boats(lines), find_rollers(lines))
  if not is_orderly(lanes, posts, boats, rollers) { return none }
  Beach(lanes, posts, boats, rollers)
}

fn find_posts(lines: [Str]) -> List<Post> {
  var posts = List<Post>()
  for gap in 1..lines.size by 2 {
    for row, mark in lines[gap].bytes {
      if mark == 'o' { posts.push(Post { lane: (gap + 1) / 2, row }) }
    }
  }

  posts
}

// The boats are in the order of their letters.
fn find_boats(lines: [Str]) -> List<Boat> {
  var boats = List<Boat>()
  for letter in "abcd".bytes {
    for number, line in lines {
      marks = line.lower_ascii()
      stern = marks.find(letter) else continue
      boats.push(Boat { lane: number / 2, stern, length: marks.bytes.count(it => it == letter) })
    }
  }

  boats
}

fn find_rollers(lines: [Str]) -> List<Roller> {
  var rollers = List<Roller>()
  for number in 0..lines.size by 2 {
    for row, mark in lines[number].bytes {
      if mark is not '|' | 'A'..='D' or is_joined(lines, number - 1, row) { continue }
      var span = 1
      while is_joined(lines, number + 2 * span - 1, row) { span += 1 }
      rollers.push(Roller { lane: number / 2, span, row })
    }
  }

  rollers
}

fn is_joined(lines: [Str], gap: Int, row: Int) -> Bool {
  line = lines.get(gap) else return false
  line.bytes.get(row) == some('|')
}
