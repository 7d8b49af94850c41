// The builder's draft, from above.
import ../../beach { rows }
import ../../builder
import ../../geometry { lane_middle, shore_x, x_of, y_of }
import ../../input/builder_pointer
import ../../motion { spot_of }
import ../../rating { Fault }
import ../../rolling { settled }
import ../capstan { Capstan, Rope }
import ../fault_marks { Cross, HalfMark }
import ../picture { Picture }
import ../pieces { Hull, Posts, Timber, hull_placement, log_placement }
import ../shore { Sand, Sea }
import ../window_shape
import ./draft_controls { Controls }

live lanes = builder.draft.lanes

pub view Draft() {
  <Picture
    pointer={builder_pointer.on_draft}
    framing={window_shape.framing}
    class="plan draft"
    viewBox={window_shape.framing.view_box()}
    role="group"
    aria-label="Your draft"
  >
    <g transform={window_shape.framing.transform()}>
      <Sand lanes={@lanes}/>
      <Sea is_surging={false}/>
      <Numbers/>
      <Pieces/>
      if builder.answer is some(:faulty(fault)) { <Marks fault={fault}/> }
      <Controls/>
    </g>
  </Picture>
}

view Numbers() {
  <g class="numbers" aria-hidden="true">
    for row in 0..rows {
      <g transform="translate({x_of(F64(row) + 0.5)} {y_of(F64(@lanes), @lanes) + 8.0})">
        <text y="6">"{row + 1}"</text>
      </g>
    }

    for lane in 0..@lanes {
      <g transform="translate({shore_x - 16.0} {lane_middle(lane, @lanes)})">
        <text y="6">"{lane + 1}"</text>
      </g>
    }
  </g>
}

view Pieces() {
  for i, roller in builder.beach.rollers key i {
    <g class="log" transform={log_placement(spot_of(roller), roller.span, @lanes)}>
      <Timber span={roller.span} row={F64(roller.row)}/>
    </g>
  }
  <Posts beach={builder.beach}/>
  for i, boat in builder.beach.boats key i {
    <Rope bow={F64(boat.bow())} lane={boat.lane} lanes={@lanes}/>
  }

  for lane in 0..@lanes { <Capstan lane={lane} lanes={@lanes} hauled={0.0}/> }
  for i, boat in builder.beach.boats key i {
    <g class="boat paint-{i}" transform={hull_placement(F64(boat.stern), boat.lane, @lanes)}>
      <Hull number={i} length={boat.length}/>
    </g>
  }
}

view Marks(fault: Fault) {
  if fault is :tips(number, side) {
    boat = builder.beach.boats[number]
    <HalfMark
      length={boat.length}
      side={side}
      placement={hull_placement(F64(boat.stern), boat.lane, @lanes)}
    />
  } else if fault == :would_roll {
    rolled = settled(builder.beach)
    for i, roller in builder.beach.rollers key i {
      if rolled.rollers[i] == roller { continue }
      <g class="loose" transform={log_placement(spot_of(roller), roller.span, @lanes)}><Cross/></g>
    }
  }
}
