// The controls that lie over the builder's draft.
import ../../beach { rows }
import ../../builder
import ../../design { Edit, Kind, Piece }
import ../../geometry { Framing, lane_size, row_size, x_of, y_of }
import ../../input/builder_pointer { focus_square }
import ../../motion { spot_of }
import ../../words
import ../picture { PartButton, RectButton }
import ../pieces { LogTarget, half_beam, log_length, log_placement }
import ../window_shape

// The lane and row of the square that last had the focus.
var cursor = (0, 0)

live lanes = builder.draft.lanes

pub view Controls() {
  if builder.tool is :place(kind) {
    <Squares kind={kind}/>
  } else if builder.held is some(at) {
    <g class="held"><Outline piece={builder.draft.pieces[at]}/></g>
    <Squares kind={builder.draft.pieces[at].kind}/>
  } else {
    <Handles/>
    if builder_pointer.change is some(change) { <Ghost change={change}/> }
  }
}

// The logs' lie over the boats', so that a log can be reached under a hull.
view Handles() {
  for kind in Kind.all {
    for at, piece in builder.draft.pieces key at {
      if piece.kind == kind { <Handle at={at} piece={piece}/> }
    }
  }
}

// The empty `on.pointermove` is how Stet is told that a piece of an SVG can be dragged. It makes
// the piece follow the pointer from the moment it goes down, and the moves bubble up to the
// picture.
view Handle(at: Int, piece: Piece) {
  <PartButton
    pointer={builder_pointer.on_draft}
    part={:piece(at)}
    id="piece-{at}"
    class="piece"
    aria-label="{builder.tool_name(builder.tool)} {words.piece_label(builder.draft, at)}"
    on.pointermove={}
    on.key_press={builder_pointer.press(:piece(at))}
  >
    if piece.kind == :log {
      roller = piece.roller()
      <g transform={log_placement(spot_of(roller), roller.span, @lanes)}>
        <LogTarget span={roller.span} is_loaded={builder.beach.is_loaded(roller)}/>
      </g>
    }
    <Outline piece={piece}/>
  </PartButton>
}

// A post's squares straddle the lines between lanes, so there's none for the first lane.
fn first_lane(kind: Kind) -> Int {
  if kind == :post { 1 } else { 0 }
}

fn nearest_square(kind: Kind, lane: Int, row: Int) -> (Int, Int) {
  (lane.clamp(first_lane(kind), @lanes - 1), row.clamp(0, rows - 1))
}

// How many lanes and rows an arrow key goes, which is the way that it points on the screen.
fn stride(framing: Framing, key: Str) -> (Int, Int)? {
  (right, down) = match key {
    "ArrowLeft" => (-1, 0)
    "ArrowRight" => (1, 0)
    "ArrowUp" => (0, -1)
    "ArrowDown" => (0, 1)
    else => return none
  }

  if framing == :wide { (down, right) } else { (right, -down) }
}

// A button for each place where a piece of this kind could start. Tab stops at only one of them.
view Squares(kind: Kind) {
  if builder_pointer.aimed is some((lane, row)) and builder.edit_at(lane, row) is some(change) {
    <Ghost change={change}/>
  }

  for lane in first_lane(kind)..@lanes {
    for row in 0..rows { <Square kind={kind} lane={lane} row={row}/> }
  }
}

view Square(kind: Kind, lane: Int, row: Int) {
  <RectButton
    pointer={builder_pointer.on_draft}
    part={:square(lane, row)}
    id="square-{lane}-{row}"
    class="square"
    x={x_of(F64(row))}
    y={y_of(F64(lane) - F64(first_lane(kind)) / 2.0, @lanes)}
    width={row_size}
    height={lane_size}
    rx="8"
    tabindex={if nearest_square(kind, @cursor.0, @cursor.1) == (lane, row) { 0 } else { -1 }}
    aria-label={words.square_label(kind, lane, row)}
    on.pointerenter={builder_pointer.aim((lane, row))}
    on.pointerleave={builder_pointer.aim(none)}
    on.focus={
      @cursor = (lane, row)
      builder_pointer.aim((lane, row))
    }
    on.blur={builder_pointer.aim(none)}
    on.key_press={builder_pointer.press(:square(lane, row))}
    on.keydown={
      (across, uphill) = stride(window_shape.framing, event.key) else return
      event.prevent_default()
      focus_square(nearest_square(kind, lane + across, row + uphill))
    }
  />
}

fn is_refused(change: Edit) -> Bool {
  _ = builder.draft.after(change) catch _ { return true }
  false
}

// Where an edit would put a piece, in red if it would be refused.
view Ghost(change: Edit) {
  <g class="proposed" class.refused={is_refused(change)}>
    if change is :place(piece) { <Outline piece={piece}/> }
    if change is :move(at, lane, row) {
      <Outline piece={Piece { ..builder.draft.pieces[at], lane, row }}/>
    }
  </g>
}

view Outline(piece: Piece) {
  (lane, row, length) = (F64(piece.lane), F64(piece.row), F64(piece.length))
  (x, y, width, height) = match piece.kind {
    :boat => (row + length / 2.0, lane + 0.5, length * row_size, 2.0 * half_beam + 8.0)
    :log => (row + 0.5, lane + length / 2.0, 34.0, log_length(piece.length) + 6.0)
    :post => (row + 0.5, lane, 48.0, 48.0)
  }

  <rect
    class="outline"
    x={x_of(x) - width / 2.0}
    y={y_of(y, @lanes) - height / 2.0}
    width={width}
    height={height}
    rx={min(width, height) / if piece.kind == :log { 4.0 } else { 2.0 }}
  />
}
