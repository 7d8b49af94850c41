// What the pointer does in the builder. A piece that's dragged goes as many lanes and rows as it
// does.
import ../builder
import ../design { Edit }
import ../geometry { lane_size, row_size }
import ./picture_presses { Drag, presses }

pub type DraftPart = piece(Int) | square(lane: Int, row: Int)

// The square whose edit is outlined.
pub var aimed: (Int, Int)? = none

pub live on_draft = presses<DraftPart>(
  part => part is :piece(_) and builder.tool == :move,
  on.press: if value.part is some(part) { press(part) },
  on.drop: if edit_for(value) is some(move) { builder.make(move) },
)

// What letting go would do.
pub live change = if @on_draft.drag is some(drag) { edit_for(drag) } else { none }

// A key or another tab can change these while a pointer is down.
task follow_draft {
  restart on builder.draft, builder.tool

  @on_draft.cancel()
}

fn edit_for(drag: Drag<DraftPart>) -> Edit? {
  :piece(at) = drag.part else return none
  piece = try builder.draft.pieces.get(at)
  across = try ((drag.to.y - drag.from.y) / lane_size).round().to_int()
  uphill = try ((drag.to.x - drag.from.x) / row_size).round().to_int()
  :move(at, piece.lane + across, piece.row + uphill)
}

pub fn aim(square: (Int, Int)?) { @aimed = square }

pub fn press(part: DraftPart) {
  match part {
    :piece(at) if builder.tool == :remove => builder.make(:remove(at))
    :piece(at) => {
      builder.hold(at)
      focus_square((builder.draft.pieces[at].lane, builder.draft.pieces[at].row))
    }
    :square(lane, row) => {
      @aimed = none
      if builder.held is some(at) { Window.focus("piece-{at}") }
      if builder.edit_at(lane, row) is some(change) { builder.make(change) }
    }
  }
}

pub fn focus_square(square: (Int, Int)) { Window.focus("square-{square.0}-{square.1}") }
