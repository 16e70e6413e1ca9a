// A point or a movement in the picture, where y points down.
import json { Json }

pub data Vector { x: F64 = 0.0, y: F64 = 0.0 }
pub Vector is vector
pub Vector is Json

// The vector of length 1 at this angle, in radians clockwise from the right.
pub fn Vector.heading(angle: F64) -> Vector { Vector { x: angle.cos(), y: angle.sin() } }

pub fn Vector.angle(self) -> F64 { @y.atan2(@x) }
pub fn Vector.length(self) -> F64 { @dot(self).sqrt() }
pub fn Vector.is_unit(self) -> Bool { @length().is_near(1.0, 1e-6) }
pub fn Vector.distance_to(self, other: Vector) -> F64 { (other - self).length() }
pub fn Vector.dot(self, other: Vector) -> F64 { @x * other.x + @y * other.y }
pub fn Vector.cross(self, other: Vector) -> F64 { @x * other.y - @y * other.x }

// The same vector, a quarter turn clockwise.
pub fn Vector.sideways(self) -> Vector { Vector { x: -@y, y: @x } }

// Turns this vector by the angle of `heading`, which has length 1.
pub fn Vector.turned(self, heading: Vector) -> Vector { heading * @x + heading.sideways() * @y }

// The same direction with length 1. A vector of zero is taken to point up.
pub fn Vector.unit(self) -> Vector {
  length = @length()
  if length < 1e-9 { Vector { y: -1.0 } } else { self / length }
}

pub fn Vector.at_most(self, length: F64) -> Vector {
  if @length() > length { @unit() * length } else { self }
}

pub fn Vector.toward(self, other: Vector, fraction: F64) -> Vector {
  self + (other - self) * fraction
}

// The point on the line between `from` and `to` that's nearest to this one.
pub fn Vector.nearest_between(self, from: Vector, to: Vector) -> Vector {
  span = to - from
  from.toward(to, ((self - from).dot(span) / max(span.dot(span), 1e-9)).clamp(0.0, 1.0))
}
