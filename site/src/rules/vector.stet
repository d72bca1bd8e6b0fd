// A position or a velocity on the counter, with y pointing down.
pub data Vector { x: F64 = 0.0, y: F64 = 0.0 }
pub Vector is vector

pub fn Vector.new(x: F64, y: F64) -> Vector { Vector { x, y } }

pub fn Vector.at_angle(radians: F64) -> Vector { Vector(radians.cos(), radians.sin()) }

pub fn Vector.dot(self, other: Vector) -> F64 { @x * other.x + @y * other.y }
pub fn Vector.length(self) -> F64 { @dot(self).sqrt() }
pub fn Vector.distance(self, other: Vector) -> F64 { (self - other).length() }
pub fn Vector.angle(self) -> F64 { @y.atan2(@x) }

// A quarter turn clockwise, as it's seen on the screen.
pub fn Vector.turned_right(self) -> Vector { Vector(-@y, @x) }

// A vector of zero has no direction, and stays zero.
pub fn Vector.unit(self) -> Vector {
  if @length() == 0.0 { self } else { self / @length() }
}

pub fn Vector.toward(self, other: Vector, share: F64) -> Vector { self + (other - self) * share }

pub data Circle { center: Vector, radius: F64 }

pub fn Circle.new(x: F64, y: F64, radius: F64) -> Circle { Circle { center: Vector(x, y), radius } }

pub fn Circle.has(self, point: Vector) -> Bool { point.distance(@center) < @radius }

// This is 1 in the circle's inner half, and fades to 0 at its edge.
pub fn Circle.influence(self, point: Vector) -> F64 {
  (2.0 - 2.0 * point.distance(@center) / @radius).clamp(0.0, 1.0)
}
