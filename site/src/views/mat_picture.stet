// A rest mat, painted on the floor and down over its front, where the hand can't hide it.
import ../rules/mat { mat_reach }
import ../rules/vector { Vector, xy }
import ./depth { in_lane, nearest_lane, placed, strip }

const flap_height = 36.0

pub view MatPicture(middle: Vector) {
  <g class="mat" transform={placed(middle)}>
    <polygon points={strip(xy(-mat_reach, 0.0), xy(mat_reach, 0.0))}/>
    <g transform={placed(in_lane(Vector {}, nearest_lane))}>
      <rect x={-mat_reach} width={2.0 * mat_reach} height={flap_height}/>
      <text y={flap_height / 2.0}>"REST"</text>
    </g>
  </g>
}
