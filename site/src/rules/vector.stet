// A position, a velocity or a force in the side view, with x to the right and y pointing down.
pub data Vector { x: F64 = 0.0, y: F64 = 0.0 }
pub Vector is vector

pub fn xy(x: F64, y: F64) -> Vector { Vector { x, y } }

pub fn Vector.dot(self, other: Vector) -> F64 { @x * other.x + @y * other.y }
pub fn Vector.cross(self, other: Vector) -> F64 { @x * other.y - @y * other.x }
pub fn Vector.length(self) -> F64 { @dot(self).sqrt() }
pub fn Vector.angle(self) -> F64 { @y.atan2(@x) }
pub fn Vector.mix(self, other: Vector, share: F64) -> Vector { self + (other - self) * share }

// Both turns are clockwise on the screen.
pub fn Vector.quarter_turned(self) -> Vector { xy(-@y, @x) }

pub fn Vector.turned(self, angle: F64) -> Vector {
  self * angle.cos() + @quarter_turned() * angle.sin()
}

// A vector of zero has no direction, and stays zero.
pub fn Vector.with_length(self, length: F64) -> Vector {
  if @length() == 0.0 { self } else { self * (length / @length()) }
}

pub fn Vector.limited_to(self, length: F64) -> Vector {
  if @length() > length { @with_length(length) } else { self }
}

// The point nearest to this one on the line that runs between two others.
pub fn Vector.nearest_on(self, from: Vector, to: Vector) -> Vector {
  along = to - from
  from + along * ((self - from).dot(along) / along.dot(along)).clamp(0.0, 1.0)
}

expect xy(3.0, 4.0).limited_to(10.0) == xy(3.0, 4.0)
expect xy(6.0, 8.0).limited_to(5.0) == xy(3.0, 4.0)
expect xy(2.0, 5.0).nearest_on(xy(0.0, 0.0), xy(8.0, 0.0)) == xy(2.0, 0.0)
expect xy(12.0, 5.0).nearest_on(xy(0.0, 0.0), xy(8.0, 0.0)) == xy(8.0, 0.0)
