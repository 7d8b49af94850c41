import ./beach { Beach, rows }
import ./chart { read_chart }
import ./moves { Move }

pub fn charted(chart: Str) -> Beach { read_chart(chart) else panic("the chart is disorderly") }

// Draws a beach in the form that `read_chart` reads.
pub fn chart_of(beach: Beach) -> Text {
  var lines = List.filled_by(2 * beach.lanes - 1, n => List.filled(rows, blank_for(n)))
  for post in beach.posts { lines[2 * post.lane - 1][post.row] = 'o' }
  for i, boat in beach.boats {
    for row in boat.stern..boat.bow() { lines[2 * boat.lane][row] = "abcd".bytes[i] }
  }

  for roller in beach.rollers {
    for n in 2 * roller.lane..2 * (roller.lane + roller.span) - 1 {
      mark = lines[n][roller.row]
      lines[n][roller.row] = if mark is 'a'..='d' { mark - 32 } else { '|' }
    }
  }

  lines.map(line => Text(line.utf8_lossy().trim_end())).join("\n")
}

fn blank_for(line_number: Int) -> u8 {
  if line_number % 2 == 0 { '.' } else { ' ' }
}

// Every haul, and a carry of every roller to every place, allowed or not.
pub fn every_move(beach: Beach) -> List<Move> {
  var moves = List.filled_by(beach.boats.size, boat => Move.haul(boat))
  for roller in 0..beach.rollers.size {
    for lane in 0..beach.lanes {
      for row in 0..rows { moves.push(:carry(roller, lane, row)) }
    }
  }

  moves
}
