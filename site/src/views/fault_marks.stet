// Red marks on whatever would stop a haul, or a draft from getting a par.
import ../beach { Side }
import ../geometry { row_size }

pub view HalfMark(length: Int, side: Side, placement: Str) {
  live size = F64(length / 2) * row_size
  live x = if side == :aft { 0.0 } else { F64(length) * row_size - @size }

  <g class="bare-half" transform={placement}>
    <rect x={@x} y="-34" width={@size} height="68" rx="12"/>
    <g transform="translate({@x + @size / 2.0} 0)"><Cross/></g>
  </g>
}

pub view Cross() {
  <circle class="cross" r="14"/>
  <path class="cross" d="M -5 -5 l 10 10 M 5 -5 l -10 10"/>
}
