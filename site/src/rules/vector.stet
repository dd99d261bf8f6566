// A place or a velocity in the tower. x is 0 on its center line, and y is the height above its
// floor.
pub data Vector { x: F64 = 0.0, y: F64 = 0.0 }
pub Vector is vector

pub fn Vector.new(x: F64, y: F64) -> Vector { Vector { x, y } }

pub fn Vector.length(self) -> F64 { (@x * @x + @y * @y).sqrt() }
pub fn Vector.distance_to(self, other: Vector) -> F64 { (other - self).length() }
pub fn Vector.dot(self, other: Vector) -> F64 { @x * other.x + @y * other.y }
pub fn Vector.cross(self, other: Vector) -> F64 { @x * other.y - @y * other.x }
pub fn Vector.turned_left(self) -> Vector { Vector(-@y, @x) }

// The point that's `share` of the way from here to `other`.
pub fn Vector.toward(self, other: Vector, share: F64) -> Vector { self + (other - self) * share }

// A vector of zero has no direction, and stays zero.
pub fn Vector.unit(self) -> Vector {
  length = @length()
  if length == 0.0 { self } else { self / length }
}

pub fn Vector.limited_to(self, most: F64) -> Vector {
  if @length() > most { @unit() * most } else { self }
}

pub table Side | sign: F64 {
  left         | -1.0
  right        | 1.0
}

pub fn Side.opposite(self) -> Side {
  if self == :left { :right } else { :left }
}
