// An upright rectangle on a grid of whole numbers.
import ./geometry { Point }

pub data Frame { low: Point, high: Point }

pub fn Frame.around(points: [Point]) -> Frame {
  var low = points[0], high = points[0]
  for point in points {
    low = Point(min(low.x, point.x), min(low.y, point.y))
    high = Point(max(high.x, point.x), max(high.y, point.y))
  }

  Frame { low, high }
}

pub fn Frame.shifted(self, dx: Int, dy: Int) -> Frame {
  Frame { low: Point(@low.x + dx, @low.y + dy), high: Point(@high.x + dx, @high.y + dy) }
}

pub fn Frame.holds(self, other: Frame) -> Bool {
  @low.x <= other.low.x <= other.high.x <= @high.x
    and @low.y <= other.low.y <= other.high.y <= @high.y
}

// Whether the box that has `a` and `b` at opposite corners reaches past the border.
pub fn Frame.is_entered_by(self, a: Point, b: Point) -> Bool {
  (a.x > @low.x or b.x > @low.x)
    and (a.x < @high.x or b.x < @high.x)
    and (a.y > @low.y or b.y > @low.y)
    and (a.y < @high.y or b.y < @high.y)
}

pub fn Frame.surrounds(self, point: Point) -> Bool { @is_entered_by(point, point) }
