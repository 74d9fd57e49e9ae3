// The signs, lamps and clutter along the way. The hand can't touch any of it.
import ../rules/factory { Stretch, floor }
import ../rules/ground { Edge }
import ../rules/vector { Vector, xy }
import ./depth { at_back, in_lane, nearest_lane, placed }

pub view BackProps() {
  <defs>
    <linearGradient id="lamplight" x2="0" y2="1">
      <stop offset="0" stop-color="#ffd98a" stop-opacity="0.3"/>
      <stop offset="1" stop-color="#ffd98a" stop-opacity="0.03"/>
    </linearGradient>
  </defs>
  <g transform={at_back(Stretch.bench.point(700.0))}><ToolBoard/></g>
  <g transform={at_back(Stretch.parts.point(1040.0) + xy(0.0, 20.0))}><Shelves/></g>
  <g transform={at_back(Stretch.spill.point(1080.0))}><Drum/></g>
  for stretch in Stretch.all {
    if stretch != :bench { <Sign stretch={stretch}/> }
    <Lamp point={stretch.point(if stretch == :bench { 170.0 } else { 330.0 })}/>
  }
}

view Sign(stretch: Stretch) {
  <g transform={at_back(stretch.point(60.0))}>
    <path class="post" d="M -70 0 V -110 M 70 0 V -110"/>
    <rect class="board" x="-106" y="-148" width="212" height="46" rx="5"/>
    <text class="number" x="-84" y="-124">"{stretch.number()}"</text>
    <text class="name" x="16" y="-124">{stretch.title}</text>
  </g>
}

view Lamp(point: Vector) {
  <g transform={placed(point - xy(0.0, 290.0))}>
    <path fill="url(#lamplight)" d="M -26 0 H 26 L 190 320 H -190 Z"/>
    <path class="post" d="M 0 -20 V -900"/>
    <circle class="bulb" r="11"/>
    <path class="board" d="M -34 0 a 34 26 0 0 1 68 0 Z"/>
  </g>
}

view ToolBoard() {
  <rect class="wood" x="-130" y="-150" width="260" height="150" rx="4"/>
  <path class="tool" d="M -90 -112 V -36 M -102 -126 v 8 a 12 12 0 0 0 24 0 v -8"/>
  <path class="tool" d="M -36 -122 V -34 M -54 -122 h 36"/>
  <path class="tool" d="M 22 -126 L 38 -84 L 22 -40 M 46 -126 L 30 -84 L 46 -40"/>
  <path class="tool" d="M 92 -126 v 26 m -3 0 v 56 h 6 v -56 Z"/>
}

view Shelves() {
  <path class="post" d="M -100 0 V -190 M 100 0 V -190"/>
  for y in [-60, -120] {
    <path class="post" d="M -100 {y} H 100"/>
    for x in [-88, -26, 36] {
      <path class="wood" d="M {x} {y - 3} l -3 -32 h 58 l -3 32 Z"/>
    }
  }
}

// This is where the oil came from.
view Drum() {
  <rect class="drum" x="-10" y="-62" width="110" height="62" rx="8"/>
  <path class="post" d="M 24 -62 V 0 M 66 -62 V 0"/>
  <path class="oil" d="M -10 -20 q -14 2 -16 22 q -30 8 -50 14"/>
}

// The ledges of the crates are drawn as the boxes that they are.
const crate_tops: List<Edge> = floor.edges.filter(
  edge => edge.from.y == edge.to.y
    and Stretch.crates.left() < edge.from.x < Stretch.crates.right()
    and edge.from.y < Stretch.crates.start().y
)

pub view CrateFronts() {
  for i, top in crate_tops key i {
    width = top.to.x - top.from.x
    height = Stretch.crates.start().y - top.from.y + 60.0
    <g transform={placed(in_lane(top.from, nearest_lane))}>
      <rect class="crate" class.odd={i % 2 == 1} width={width} height={height}/>
      <path
        class="braces"
        d="M 12 12 H {width - 12.0} V {height - 12.0} H 12 Z L {width - 12.0} {height - 12.0} M {width - 12.0} 12 L 12 {height - 12.0}"
      />
    </g>
  }
}
