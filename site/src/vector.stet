// Positions on the page, with y pointing down. A tile is about 2,000 of these units across.
import ./geometry { Point }

pub data Vector { x: F64, y: F64 }
pub Vector is vector

pub fn Vector.new(x: F64, y: F64) -> Vector { Vector { x, y } }
pub fn Vector.dot(self, other: Vector) -> F64 { @x * other.x + @y * other.y }
pub fn Vector.length(self) -> F64 { @dot(self).sqrt() }
pub fn Vector.distance_to(self, other: Vector) -> F64 { (other - self).length() }
pub fn Vector.toward(self, other: Vector, share: F64) -> Vector { self + (other - self) * share }

// The same numbers as a point of an upright grid.
pub fn position(point: Point) -> Vector { Vector(F64(point.x), F64(point.y)) }

pub fn round_off(number: F64) -> Int { number.round().to_int() else panic("a position is finite") }

// An upright rectangle.
pub data Bounds { low: Vector, high: Vector }

pub fn Bounds.around(points: [Vector]) -> Bounds {
  var low = points[0], high = points[0]
  for point in points {
    low = Vector(min(low.x, point.x), min(low.y, point.y))
    high = Vector(max(high.x, point.x), max(high.y, point.y))
  }

  Bounds { low, high }
}

pub fn Bounds.size(self) -> Vector { @high - @low }
pub fn Bounds.middle(self) -> Vector { @low.toward(@high, 0.5) }

pub fn Bounds.grown(self, margin: F64) -> Bounds {
  Bounds { low: @low - margin, high: @high + margin }
}

pub fn Bounds.corners(self) -> List<Vector> {
  [@low, Vector(@high.x, @low.y), @high, Vector(@low.x, @high.y)]
}

pub fn Bounds.has(self, point: Vector) -> Bool {
  @low.x <= point.x <= @high.x and @low.y <= point.y <= @high.y
}
