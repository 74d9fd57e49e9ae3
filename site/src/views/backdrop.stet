// The far side of the factory, in two layers that drift by more slowly than the floor.
import ../rules/vector { Vector }
import ./depth { placed }

const far_width = 420.0
const near_width = 900.0

pub view Backdrop(camera: Vector) {
  <Layer offset={camera * 0.15} width={far_width}>
    <path class="sky" d="M 70 -30 V -170 a 110 70 0 0 1 220 0 V -30 Z"/>
    <path
      class="skyline"
      d="M 70 -30 v -40 h 30 v -24 l 34 20 v -20 l 34 20 v -66 h 14 v 80 h 40 v -26 h 40 v 20 h 28 v 36 Z"
    />
    <path class="stars" d="M 104 -160 h 0.1 M 200 -210 h 0.1 M 258 -138 h 0.1 M 162 -176 h 0.1"/>
    <path class="bars" d="M 143 -240 V -30 M 217 -240 V -30 M 70 -170 H 290 M 70 -100 H 290"/>
    <path class="sill" d="M 58 -26 H 302"/>
  </Layer>
  <Layer offset={camera * 0.45} width={near_width}>
    <path class="machine" d="M 0 -900 h 46 V 900 h -46 Z"/>
    <path class="machine" d="M 170 900 V 10 h 30 v -50 h 120 v 24 h 50 v 60 h 60 V 900 Z"/>
    <path class="machine" d="M 590 900 V -10 a 70 44 0 0 1 140 0 V 900 Z"/>
    <path
      class="pipe"
      d="M 660 -50 V -100 q 0 -20 20 -20 H 880 q 20 0 20 -20 M 250 -40 V -60 q 0 -20 -20 -20 H 40"
    />
    <path class="lights" d="M 226 -14 h 0.1 M 244 -14 h 0.1 M 262 -14 h 0.1 M 660 14 h 0.1"/>
  </Layer>
}

// Draws its children side by side, enough times to fill a wide window.
view Layer(offset: Vector, width: F64, children: view()) {
  live each_side = (1300.0 / width).ceil().to_int_clamped(1, 9)

  <g transform={placed(-Vector { x: offset.x.floor_mod(width), y: offset.y })}>
    for i in -@each_side..=@each_side {
      <g transform="translate({F64(i) * width} 0)">children()</g>
    }
  </g>
}
