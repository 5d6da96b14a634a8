// A position on a flat map, in meters. The loft is at the origin and the release is on the negative
// x axis, so birds fly toward larger x, with positive y on their left.
pub data Point { x: F64, y: F64 }

pub fn Point.plus(self, other: Point) -> Point { Point { x: @x + other.x, y: @y + other.y } }

pub fn Point.minus(self, other: Point) -> Point { Point { x: @x - other.x, y: @y - other.y } }

pub fn Point.times(self, factor: F64) -> Point { Point { x: @x * factor, y: @y * factor } }

// For a position, this is its distance from the loft.
pub fn Point.length(self) -> F64 { (@x * @x + @y * @y).sqrt() }

pub fn Point.distance_to(self, other: Point) -> F64 { other.minus(self).length() }

// Returns the point that's `share` of the way to `other`.
pub fn Point.toward(self, other: Point, share: F64) -> Point {
  @plus(other.minus(self).times(share))
}

// The direction from the origin, in degrees counterclockwise from the x axis.
pub fn Point.angle(self) -> F64 { @y.atan2(@x).to_degrees() }

pub fn Point.polar(length: F64, angle: F64) -> Point {
  Point { x: length * angle.to_radians().cos(), y: length * angle.to_radians().sin() }
}
