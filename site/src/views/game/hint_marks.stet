// Rings that pick out what a hint is about.
import ../../aim { middle_of }
import ../../beach { Roller }
import ../../geometry { row_size }
import ../../motion { spot_of }
import ../../moves { Move }
import ../../play
import ../pieces { hull_placement, log_length, log_placement }

pub view HintMarks(move: Move) {
  <g class="hint">
    match move {
      :haul(number) => <BoatMark number={number}/>
      :carry(index, lane, row) => {
        roller = play.beach.rollers[index]
        place = Roller { ..roller, lane, row }
        <Ring roller={roller}/>
        <Ring roller={place}/>
        <path class="route" d={route(roller, place)}/>
      }
    }
  </g>
}

// A ring that stands clear of the hull, and an arrow behind it. They're dark and white, since no
// boat is painted either.
view BoatMark(number: Int) {
  live boat = play.beach.boats[number]
  live placement = hull_placement(play.pose.sterns[number], @boat.lane, play.beach.lanes)
  live length = F64(@boat.length) * row_size + 26.0

  <g class="hinted-boat" transform={@placement}>
    <rect class="casing" x="-13" y="-44" width={@length} height="88" rx="30"/>
    <rect class="core" x="-13" y="-44" width={@length} height="88" rx="30"/>
    <path class="arrow" d="M -46 -28 L -12 0 L -46 28 Z"/>
  </g>
}

view Ring(roller: Roller) {
  live length = log_length(roller.span) + 12.0

  <g class="hinted-log" transform={log_placement(spot_of(roller), roller.span, play.beach.lanes)}>
    <rect x="-20" y={-@length / 2.0} width="40" height={@length} rx="11"/>
  </g>
}

// An arc from the middle of one log to the middle of another.
fn route(from: Roller, to: Roller) -> Text {
  (a, b) = (middle_of(from, play.beach.lanes), middle_of(to, play.beach.lanes))
  "M {a.x} {a.y} Q {(a.x + b.x) / 2.0} {min(a.y, b.y) - 110.0} {b.x} {b.y}"
}
