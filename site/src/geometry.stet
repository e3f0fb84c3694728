// Points and straight lines on a grid. The numbers are whole, so every answer here is exact.
import json { Json }

pub data Point is Json { x: Int, y: Int }

pub fn Point.new(x: Int, y: Int) -> Point { Point { x, y } }

pub fn Point.is_within(self, limit: Size) -> Bool {
  -limit <= @x <= limit and -limit <= @y <= limit
}

pub data Segment { from: Point, to: Point }

// Twice the area of the triangle that this segment makes with `point`. Its sign says which side the
// point is on, and it's zero if the three are in line.
pub fn Segment.side_of(self, point: Point) -> Int {
  (@to.x - @from.x) * (point.y - @from.y) - (@to.y - @from.y) * (point.x - @from.x)
}

// Whether two segments have any point in common, even just an end.
pub fn Segment.meets(self, other: Segment) -> Bool {
  spans_overlap(@from.x, @to.x, other.from.x, other.to.x)
    and spans_overlap(@from.y, @to.y, other.from.y, other.to.y)
    and not @has_on_one_side(other)
    and not other.has_on_one_side(self)
}

fn spans_overlap(a: Int, b: Int, c: Int, d: Int) -> Bool {
  min(a, b) <= max(c, d) and min(c, d) <= max(a, b)
}

fn Segment.has_on_one_side(self, other: Segment) -> Bool {
  (start, end) = (@side_of(other.from), @side_of(other.to))
  (start > 0 and end > 0) or (start < 0 and end < 0)
}

// Whether `next`, which starts where this segment ends, runs straight back along it.
pub fn Segment.is_retraced_by(self, next: Segment) -> Bool {
  onward = (@to.x - @from.x) * (next.to.x - @to.x) + (@to.y - @from.y) * (next.to.y - @to.y)
  @side_of(next.to) == 0 and onward <= 0
}

// The number that's `part` parts in `whole` of the way from `from` to `to`, times `whole`.
spec fn blend(from: Int, to: Int, part: Int, whole: Int) -> Int {
  (whole - part) * from + part * to
}

// Whether the point that's `s` parts in `whole` along `a` is the one that's `t` parts along `b`.
spec fn coincide(a: Segment, s: Int, b: Segment, t: Int, whole: Int) -> Bool {
  whole > 0
    and 0 <= s <= whole
    and 0 <= t <= whole
    and blend(a.from.x, a.to.x, s, whole) == blend(b.from.x, b.to.x, t, whole)
    and blend(a.from.y, a.to.y, s, whole) == blend(b.from.y, b.to.y, t, whole)
}

// `meets` never misses a point that two segments share, even one that's between grid points.
pub proof fn no_meeting_is_missed(a: Segment, s: Int, b: Segment, t: Int, whole: Int) {
  require coincide(a, s, b, t, whole)
  claim if a.meets(b) returns does_meet { does_meet }

  spans_share(a.from.x, a.to.x, s, b.from.x, b.to.x, t, whole)
  spans_share(a.from.y, a.to.y, s, b.from.y, b.to.y, t, whole)
  straddles(a, s, b, t, whole)
  straddles(b, t, a, s, whole)
}

// Segments that are joined end to start share no other point, unless `is_retraced_by` says so.
pub proof fn no_retracing_is_missed(a: Segment, s: Int, b: Segment, t: Int, whole: Int) {
  require a.to == b.from and coincide(a, s, b, t, whole) and (s < whole or t > 0)
  claim if a.is_retraced_by(b) returns is_retraced { is_retraced }

  are_opposed(
    a.to.x - a.from.x,
    a.to.y - a.from.y,
    whole - s,
    b.to.x - b.from.x,
    b.to.y - b.from.y,
    t,
  )
}

// If some of (x, y) and some of (u, v) add up to nothing, the two point in opposite directions.
proof fn are_opposed(x: Int, y: Int, some_xy: Int, u: Int, v: Int, some_uv: Int) {
  require some_xy >= 0 and some_uv >= 0 and some_xy + some_uv > 0
  require some_xy * x + some_uv * u == 0 and some_xy * y + some_uv * v == 0
  claim x * (v + y) - y * (u + x) == 0 and x * u + y * v <= 0
}

proof fn spans_share(a: Int, b: Int, s: Int, c: Int, d: Int, t: Int, whole: Int) {
  require whole > 0 and 0 <= s <= whole and 0 <= t <= whole
  require blend(a, b, s, whole) == blend(c, d, t, whole)
  claim spans_overlap(a, b, c, d)
}

spec fn side(line: Segment, point: Point) -> Int {
  (line.to.x - line.from.x) * (point.y - line.from.y)
    - (line.to.y - line.from.y) * (point.x - line.from.x)
}

// The shared point is on `a`, so the ends of `b` can't both be on one side of it.
proof fn straddles(a: Segment, s: Int, b: Segment, t: Int, whole: Int) {
  require coincide(a, s, b, t, whole)
  claim min(side(a, b.from), side(a, b.to)) <= 0 <= max(side(a, b.from), side(a, b.to))

  prove blend(side(a, b.from), side(a, b.to), t, whole) == 0
}
