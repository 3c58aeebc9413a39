// A position or a velocity in the scene, with y pointing down.
pub data Vector { x: F64 = 0.0, y: F64 = 0.0 }
pub Vector is vector

pub fn xy(x: F64, y: F64) -> Vector { Vector { x, y } }

// The direction at `angle` radians clockwise from straight up.
pub fn heading(angle: F64) -> Vector { xy(angle.sin(), -angle.cos()) }

pub fn Vector.length(self) -> F64 { (@x * @x + @y * @y).sqrt() }
pub fn Vector.distance_to(self, other: Vector) -> F64 { (other - self).length() }
pub fn Vector.along(self, other: Vector) -> F64 { @x * other.x + @y * other.y }
pub fn Vector.toward(self, other: Vector, share: F64) -> Vector { self + (other - self) * share }
pub fn Vector.turned_right(self) -> Vector { xy(-@y, @x) }

// A vector of zero has no direction, so it's taken to point up.
pub fn Vector.direction(self) -> Vector {
  if @length() == 0.0 { xy(0.0, -1.0) } else { self / @length() }
}

// How far from `start` to `end` the nearest point on that line is, from 0 to 1.
pub fn Vector.share_along(self, start: Vector, end: Vector) -> F64 {
  line = end - start
  if line.along(line) == 0.0 { return 0.0 }
  ((self - start).along(line) / line.along(line)).clamp(0.0, 1.0)
}

pub fn mix(from: F64, to: F64, share: F64) -> F64 { from + (to - from) * share }

expect xy(3.0, 9.0).share_along(xy(0.0, 0.0), xy(12.0, 0.0)) == 0.25
expect xy(-3.0, 9.0).share_along(xy(0.0, 0.0), xy(12.0, 0.0)) == 0.0
