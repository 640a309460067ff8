// A place or a velocity in millimeters, with y pointing down.
pub data Vector { x: F64 = 0.0, y: F64 = 0.0 }
pub Vector is vector

pub fn Vector.new(x: F64, y: F64) -> Vector { Vector { x, y } }

pub fn Vector.dot(self, other: Vector) -> F64 { @x * other.x + @y * other.y }

pub fn Vector.length(self) -> F64 { @dot(self).sqrt() }

pub fn Vector.distance(self, other: Vector) -> F64 { (self - other).length() }

// A vector with no length has no direction, so that one gives straight up.
pub fn Vector.direction(self) -> Vector {
  length = @length()
  if length > 0.0 { self / length } else { Vector(0.0, -1.0) }
}

// Turns a quarter of the way clockwise, as seen on the screen.
pub fn Vector.turned(self) -> Vector { Vector(-@y, @x) }

pub fn Vector.toward(self, other: Vector, fraction: F64) -> Vector {
  self + (other - self) * fraction
}

// The nearest place to this one on the straight line between two others.
pub fn Vector.onto_line(self, start: Vector, end: Vector) -> Vector {
  if start == end { return start }
  span = end - start
  start + span * ((self - start).dot(span) / span.dot(span)).clamp(0.0, 1.0)
}

expect Vector(3.0, 4.0).length() == 5.0
expect Vector(0.0, -1.0).turned() == Vector(1.0, 0.0)
expect Vector(2.0, 0.0).toward(Vector(6.0, 8.0), 0.25) == Vector(3.0, 2.0)
