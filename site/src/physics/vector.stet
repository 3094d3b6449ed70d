// A position, a velocity or a force in the plane. Lengths are in meters, and y points up.
pub data Vector { x: F64 = 0.0, y: F64 = 0.0 }
pub Vector is vector

pub fn xy(x: F64, y: F64) -> Vector { Vector { x, y } }

pub fn Vector.length(self) -> F64 { (@x * @x + @y * @y).sqrt() }
pub fn Vector.dot(self, other: Vector) -> F64 { @x * other.x + @y * other.y }
pub fn Vector.cross(self, other: Vector) -> F64 { @x * other.y - @y * other.x }

// A quarter turn counterclockwise.
pub fn Vector.across(self) -> Vector { xy(-@y, @x) }

pub fn Vector.turned(self, angle: F64) -> Vector { self * angle.cos() + @across() * angle.sin() }

// The same direction with a length of 1. A vector of zero has no direction, and stays zero.
pub fn Vector.unit(self) -> Vector {
  if @length() == 0.0 { self } else { self / @length() }
}

pub fn Vector.limited_to(self, length: F64) -> Vector {
  if @length() > length { @unit() * length } else { self }
}
