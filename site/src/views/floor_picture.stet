// The ground, drawn from the same outline that the hand crawls on.
import ../rules/factory { floor }
import ../rules/ground { Edge }
import ../rules/vector { xy }
import ./depth { in_lane, nearest_lane, outline, placed, strip }

const front = outline(
  floor.edges.map(edge => in_lane(edge.from, nearest_lane))
    + [xy(14_000.0, -900.0), xy(14_000.0, 1500.0), xy(-2000.0, 1500.0), xy(-2000.0, -900.0)]
)

// A wall that faces right is out of sight, and the rest hide each other from right to left.
const faces: List<Edge> =
  floor.edges.filter(edge => edge.from.x < edge.to.x or edge.to.y < edge.from.y).reversed()

pub view FloorPicture() {
  <defs>
    <pattern id="panels" width="180" height="110" patternUnits="userSpaceOnUse">
      <rect class="panel" width="180" height="110"/>
      <path class="seam" d="M 0 1 H 180 M 1 0 V 110"/>
      <path class="rivets" d="M 14 14 h 0.1 M 168 14 h 0.1 M 14 98 h 0.1 M 168 98 h 0.1"/>
    </pattern>
    <pattern
      id="hazard"
      width="28"
      height="28"
      patternUnits="userSpaceOnUse"
      patternTransform="rotate(35)"
    >
      <rect width="28" height="28" fill="#f2b63c"/>
      <rect width="14" height="28" fill="#141d25"/>
    </pattern>
  </defs>
  for i, edge in faces key i {
    <polygon
      class="top {edge.surface.name}"
      class.wall={edge.from.x == edge.to.x}
      points={strip(edge.from, edge.to)}
    />
  }
  <polygon class="front" points={front}/>
}

// The slats of each moving surface, which go at just the speed that it carries the hand.
pub view Belts(seconds: F64, camera_x: F64) {
  for i, edge in floor.edges key i {
    if edge.surface.speed != 0.0 and (edge.from.x - camera_x).abs() < 1500.0 {
      <Belt edge={edge} travel={seconds * edge.surface.speed}/>
    }
  }
}

const slat_pitch = 40.0

view Belt(edge: Edge, travel: F64) {
  live width = edge.to.x - edge.from.x
  live count = (@width / slat_pitch).to_int_clamped(0, 100)
  live slats = List.filled_by(@count, i => {
    point = edge.from.mix(edge.to, (F64(i) * slat_pitch + travel.floor_mod(slat_pitch)) / @width)
    "M {strip(point, point)}"
  })

  <path class="slats" d={@slats.join(" ")}/>
  for i in 0..@count {
    center =
      in_lane(edge.from.mix(edge.to, (F64(i) + 0.5) / F64(@count)), nearest_lane) + xy(0.0, 19.0)
    <path
      class="wheel"
      transform={placed(center, travel / 15.0)}
      d="M -15 0 a 15 15 0 0 0 30 0 a 15 15 0 0 0 -30 0 H 15"
    />
  }
}
