import ./plane { Point }

// A position or a direction in millimeters, with y pointing up.
pub data Vector { x: F64 = 0.0, y: F64 = 0.0 }
pub Vector is vector

pub fn Vector.from(point: Point) -> Vector { Vector { x: F64(point.x), y: F64(point.y) } }
pub fn Vector.unit(radians: F64) -> Vector { Vector { x: radians.cos(), y: radians.sin() } }

pub fn Vector.dot(self, other: Vector) -> F64 { @x * other.x + @y * other.y }
pub fn Vector.cross(self, other: Vector) -> F64 { @x * other.y - @y * other.x }
pub fn Vector.length(self) -> F64 { @dot(self).sqrt() }

// Angles are counterclockwise here.
pub fn Vector.angle_to(self, other: Vector) -> F64 { @cross(other).atan2(@dot(other)) }

pub fn Vector.turned(self, radians: F64) -> Vector {
  self * radians.cos() + Vector { x: -@y, y: @x } * radians.sin()
}

pub fn Vector.rounded(self) -> Point {
  Point { x: @x.round().to_int_clamped(-3000, 3000), y: @y.round().to_int_clamped(-3000, 3000) }
}
