// The line at which a practice attempt ends, with a flag behind it.
import ../rules/factory { Stretch }
import ../rules/vector { xy }
import ./depth { at_back, placed, strip }

const square = 12.0

pub view FinishLine(stretch: Stretch) {
  live point = stretch.point(stretch.line() - stretch.left())

  <g class="finish-line" transform={placed(@point)}>
    <polygon class="light-square" points={strip(xy(-square, 0.0), xy(square, 0.0))}/>
    for row in 0..8 {
      (left, near) = (if row % 2 == 0 { -square } else { 0.0 }, -4.6 + F64(row) * 1.2)
      <polygon points={strip(xy(left, 0.0), xy(left + square, 0.0), near, near + 1.2)}/>
    }
  </g>
  <g transform={at_back(@point)}>
    <path class="pole" d="M 0 0 V -210"/>
    <rect class="light-square" x="-60" y="-210" width="60" height="45"/>
    <path class="checks" d="M -60 -202.5 h 60 M -45 -187.5 h 45 M -60 -172.5 h 60"/>
  </g>
}
