// The factory's floor: one unbroken outline that runs from left to right, and never overhangs.
import ./vector { Vector, xy }

// Grip is a fingertip's friction, and cling is how hard its magnet holds on, as a stretch of its
// spring. Drag scales the palm's friction, and speed is how fast the surface runs to the right.
pub table Surface | grip: F64 | cling: F64 | drag: F64 | speed: F64 {
  steel           | 2.5       | 4.0        | 1.0       | 0.0
  oil             | 0.03      | 0.0        | 0.06      | 0.0
  belt            | 2.5       | 4.0        | 1.0       | -110.0
  rollers         | 2.5       | 4.0        | 1.0       | 150.0
}

pub data Edge { from: Vector, to: Vector, surface: Surface }

pub fn Edge.distance_to(self, point: Vector) -> F64 {
  (point - point.nearest_on(@from, @to)).length()
}

// Where something round meets the ground. The normal points out of the ground.
pub data Contact { normal: Vector, depth: F64, surface: Surface }

pub fn Contact.velocity(self) -> Vector { xy(@surface.speed, 0.0) }

// The contact of something whose middle has sunk into the ground, so the way out is the other way.
pub fn Contact.from_inside(self, radius: F64) -> Contact {
  Contact { ..self, normal: -@normal, depth: 2.0 * radius - @depth }
}

pub fn Edge.contact(self, center: Vector, radius: F64) -> Contact {
  away = center - center.nearest_on(@from, @to)
  Contact { normal: away.with_length(1.0), depth: radius - away.length(), surface: @surface }
}

pub data Ground { edges: List<Edge> = [] }

// A piece of the outline, which goes on from where the one before it ended.
pub data Run { across: F64 = 0.0, rise: F64 = 0.0, surface: Surface = :steel }

pub fn Ground.traced(start: Vector, runs: [Run]) -> Ground {
  var edges = List<Edge>(), from = start
  for run in runs {
    to = from + xy(run.across, -run.rise)
    edges.push(Edge { from, to, surface: run.surface })
    from = to
  }

  Ground { edges }
}

pub spec fn Ground.is_part_of(self, whole: Ground) -> Bool {
  every edge in @edges {
    any other in whole.edges { identical(edge, other) }
  }
}

pub fn Ground.around(self, x: F64, distance: F64) -> Ground {
  // It makes up nothing to push on.
  claim result.is_part_of(self)

  Ground { edges: @edges.filter(edge => edge.to.x >= x - distance and edge.from.x <= x + distance) }
}

// It's none beyond either end of the ground.
pub fn Ground.level_at(self, x: F64) -> F64? {
  edge = try @edges.first_where(edge => edge.from.x <= x < edge.to.x)
  edge.from.mix(edge.to, (x - edge.from.x) / (edge.to.x - edge.from.x)).y
}

pub fn Ground.buries(self, point: Vector) -> Bool {
  @level_at(point.x) is some(level) and level < point.y
}

pub fn Ground.touches(self, center: Vector, radius: F64) -> Bool {
  @edges.any(edge => edge.distance_to(center) < radius)
}

// The deepest contact of something round.
pub fn Ground.contact(self, center: Vector, radius: F64) -> Contact? {
  claim (result is none) == not @touches(center, radius)

  if not @touches(center, radius) { return none }
  @nearest_edge(center).contact(center, radius)
}

fn Ground.nearest_edge(self, point: Vector) -> Edge {
  @edges.min_by(edge => edge.distance_to(point)) else panic("there's some ground here")
}

// Nothing that comes down on the ground sinks further than this in a tick.
const deepest_landing = 16.0

// Moves something round out of the ground. If its middle is just under the top, it comes out there.
// If it's deeper, it may have been carried into a wall, so it takes the shortest way.
pub fn Ground.expel(self, center: Vector, radius: F64) -> Vector {
  var free = center
  if @level_at(center.x) is some(level) and level <= center.y {
    if center.y - level <= deepest_landing {
      free.y = level - radius
    } else {
      way_out = @nearest_edge(center).contact(center, radius).from_inside(radius)
      free += way_out.normal * way_out.depth
    }
  }

  // It takes a second push to get out of a corner.
  for _ in 0..2 {
    contact = @contact(free, radius) else break
    free += contact.normal * contact.depth
  }

  free
}
