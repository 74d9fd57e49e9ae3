// The rules see the factory from the side, with no depth. The picture gives it some, by drawing
// each thing in a lane: the further away the lane, the further up and to the left.
import ../rules/vector { Vector, xy }

pub const nearest_lane = -4.6
pub const furthest_lane = 5.0
pub const bolt_lane = -0.8

pub fn in_lane(point: Vector, lane: F64) -> Vector { point + xy(-4.5, -8.0) * lane }

// A point as SVG writes it.
pub fn coordinates(point: Vector) -> Text { "{point.x.to_fixed(1)} {point.y.to_fixed(1)}" }

pub fn outline(points: [Vector]) -> Text { points.map(coordinates).join(" ") }

// A transform that puts a drawing's origin at a point, and turns it.
pub fn placed(point: Vector, angle: F64 = 0.0) -> Text {
  "translate({coordinates(point)}) rotate({angle.to_degrees().to_fixed(1)})"
}

// A transform for something that stands at the back of the floor, behind this point.
pub fn at_back(point: Vector) -> Text { placed(in_lane(point, furthest_lane)) }

// The corners of the strip that runs from the front of the floor to the back, between two points.
pub fn strip(from: Vector, to: Vector, near: F64 = nearest_lane, far: F64 = furthest_lane) -> Text {
  outline([in_lane(from, near), in_lane(to, near), in_lane(to, far), in_lane(from, far)])
}
