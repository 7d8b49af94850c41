// The beach from above, which is where the game is played.
import ../beach { Beach }
import ../geometry { plan_height, width, x_of, y_of }
import ./pieces { Hull, Posts, Timber }
import ./shore { Sand, Sea }

pub view Plan(beach: Beach) {
  <svg class="plan" viewBox="0 0 {width} {plan_height}" role="group" aria-label="The beach">
    <Sand lanes={beach.lanes}/>
    <Sea/>
    <Posts beach={beach}/>
    for i, roller in beach.rollers key i {
      y = y_of(F64(roller.lane) + F64(roller.span) / 2.0, beach.lanes)
      <g class="log" transform="translate({x_of(F64(roller.row) + 0.5)} {y})">
        <Timber span={roller.span} row={F64(roller.row)}/>
      </g>
    }

    for i, boat in beach.boats key i {
      y = y_of(F64(boat.lane) + 0.5, beach.lanes)
      <g class="boat paint-{i}" transform="translate({x_of(F64(boat.stern))} {y})">
        <Hull number={i} length={boat.length}/>
      </g>
    }
  </svg>
}
