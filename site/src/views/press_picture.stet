import ../rules/press { Press, half_width }
import ../rules/vector { xy }
import ./depth { in_lane, nearest_lane, placed, strip }

const left = xy(-half_width, 0.0)
const right = xy(half_width, 0.0)
const head_height = 86.0

// The striped patch of floor that a press strikes.
pub view Anvil(press: Press, age: Int) {
  <g transform={placed(press.anvil)}>
    <polygon fill="url(#hazard)" opacity="0.55" points={strip(left, right)}/>
    <polygon class="shadow" class.warning={press.is_warning(age)} points={strip(left, right)}/>
  </g>
}

// A press's side is behind the hand, and its front is before it.
pub view PressSide(press: Press, age: Int) {
  <g transform={placed(press.anvil - xy(0.0, press.height(age)))}>
    <polygon class="side" points={strip(left, left - xy(0.0, head_height))}/>
    <polygon class="lid" points={strip(left - xy(0.0, head_height), right - xy(0.0, head_height))}/>
    <rect class="ram" x="-22" y={-head_height - 900.0} width="44" height="900"/>
    <path class="gleam" d="M -10 {-head_height - 6.0} v -890"/>
  </g>
}

pub view PressFront(press: Press, age: Int) {
  <g
    class="press"
    transform={placed(in_lane(press.anvil - xy(0.0, press.height(age)), nearest_lane))}
  >
    <rect
      class="head"
      x={-half_width}
      y={-head_height}
      width={2.0 * half_width}
      height={head_height}
    />
    <rect class="stripes" x={-half_width} y="-22" width={2.0 * half_width} height="22"/>
    <circle class="lamp" class.warning={press.is_warning(age)} cy="-54" r="15"/>
    if press.has_landed(age) {
      <path
        class="sparks"
        d="M -68 -4 l -26 -8 M -66 -16 l -18 -20 M 68 -4 l 26 -8 M 66 -16 l 18 -20"
      />
    }
  </g>
}
