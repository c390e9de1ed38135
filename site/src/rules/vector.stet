// A position or a velocity. The canyon runs along x, and y is the height above the river. A
// hundred units make a meter.
pub data Vector { x: F64 = 0.0, y: F64 = 0.0 }
pub Vector is vector

pub const up = Vector { y: 1.0 }

// The direction that's `angle` radians above straight ahead.
pub fn heading(angle: F64) -> Vector { Vector { x: angle.cos(), y: angle.sin() } }

pub fn Vector.dot(self, other: Vector) -> F64 { @x * other.x + @y * other.y }
pub fn Vector.length(self) -> F64 { @dot(self).sqrt() }
pub fn Vector.angle(self) -> F64 { @y.atan2(@x) }
pub fn Vector.distance_to(self, other: Vector) -> F64 { (other - self).length() }

// The same vector after a quarter turn, from ahead to up.
pub fn Vector.perpendicular(self) -> Vector { Vector { x: -@y, y: @x } }

// A vector of zero has no direction, so it's taken to point up.
pub fn Vector.direction(self) -> Vector {
  if @length() == 0.0 { up } else { self / @length() }
}
