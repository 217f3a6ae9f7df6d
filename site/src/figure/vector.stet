// A point or a direction in the room. x runs along the mat, y is up, and z is to her right when she
// stands facing along x.
pub data Vector { x: F64, y: F64, z: F64 }

pub fn Vector.new(x: F64, y: F64, z: F64) -> Vector { Vector { x, y, z } }

pub fn Vector.plus(self, other: Vector) -> Vector {
  Vector(@x + other.x, @y + other.y, @z + other.z)
}

pub fn Vector.minus(self, other: Vector) -> Vector { @plus(other.times(-1.0)) }

pub fn Vector.times(self, factor: F64) -> Vector { Vector(@x * factor, @y * factor, @z * factor) }

pub fn Vector.dot(self, other: Vector) -> F64 { @x * other.x + @y * other.y + @z * other.z }

pub fn Vector.cross(self, other: Vector) -> Vector {
  Vector(@y * other.z - @z * other.y, @z * other.x - @x * other.z, @x * other.y - @y * other.x)
}

pub fn Vector.length(self) -> F64 { @dot(self).sqrt() }

// A vector with no length stays that way.
pub fn Vector.unit(self) -> Vector { @times(1.0 / max(@length(), 0.000001)) }

// Turns this direction toward another, which has to be at right angles to it.
pub fn Vector.turned(self, toward: Vector, degrees: F64) -> Vector {
  angle = degrees.to_radians()
  @times(angle.cos()).plus(toward.times(angle.sin()))
}

pub fn Vector.mix(self, other: Vector, share: F64) -> Vector {
  @plus(other.minus(self).times(share))
}

pub fn Vector.at_least(self, height: F64) -> Vector { Vector(@x, max(@y, height), @z) }

pub fn mix(from: F64, to: F64, share: F64) -> F64 { from + (to - from) * share }

expect Vector(1, 0, 0).cross(Vector(0, 1, 0)) == Vector(0, 0, 1)
expect Vector(0, 0, 0).unit().length() == 0.0
