// Points and straight lines on a grid. The numbers are whole, so every answer here is exact.
import json { Json }

pub data Point is Json { x: Int, y: Int }

pub fn Point.new(x: Int, y: Int) -> Point { Point { x, y } }

pub fn Point.is_within(self, limit: Size) -> Bool {
  -limit <= @x <= limit and -limit <= @y <= limit
}

pub data Segment { from: Point, to: Point }

// Twice the area of the triangle that this segment makes with `point`. Its sign says which side the
// point is on, and it's zero if the three are in line.
pub fn Segment.side_of(self, point: Point) -> Int {
  (@to.x - @from.x) * (point.y - @from.y) - (@to.y - @from.y) * (point.x - @from.x)
}

// Whether two segments have any point in common, even just an end.
pub fn Segment.meets(self, other: Segment) -> Bool {
  claim result == touch(self, other)

  spans_overlap(@from.x, @to.x, other.from.x, other.to.x)
    and spans_overlap(@from.y, @to.y, other.from.y, other.to.y)
    and not @has_on_one_side(other)
    and not other.has_on_one_side(self)
}

fn spans_overlap(a: Int, b: Int, c: Int, d: Int) -> Bool {
  min(a, b) <= max(c, d) and min(c, d) <= max(a, b)
}

fn Segment.has_on_one_side(self, other: Segment) -> Bool {
  (start, end) = (@side_of(other.from), @side_of(other.to))
  (start > 0 and end > 0) or (start < 0 and end < 0)
}

// Whether `next`, which starts where this segment ends, runs straight back along it.
pub fn Segment.is_retraced_by(self, next: Segment) -> Bool {
  claim result == doubles_back(self, next)

  onward = (@to.x - @from.x) * (next.to.x - @to.x) + (@to.y - @from.y) * (next.to.y - @to.y)
  @side_of(next.to) == 0 and onward <= 0
}

// These two say the same in numbers that can't overflow, which is how the rules are stated. The
// lemmas below show that they mean what their names say.
pub spec fn touch(a: Segment, b: Segment) -> Bool {
  boxes_overlap(a, b) and is_straddled(a, b) and is_straddled(b, a)
}

pub spec fn doubles_back(a: Segment, b: Segment) -> Bool {
  side(a, b.to) == 0
    and (a.to.x - a.from.x) * (b.to.x - a.to.x) + (a.to.y - a.from.y) * (b.to.y - a.to.y) <= 0
}

spec fn boxes_overlap(a: Segment, b: Segment) -> Bool {
  max(min(a.from.x, a.to.x), min(b.from.x, b.to.x))
      <= min(max(a.from.x, a.to.x), max(b.from.x, b.to.x))
    and max(min(a.from.y, a.to.y), min(b.from.y, b.to.y))
      <= min(max(a.from.y, a.to.y), max(b.from.y, b.to.y))
}

spec fn is_straddled(a: Segment, b: Segment) -> Bool {
  min(side(a, b.from), side(a, b.to)) <= 0 <= max(side(a, b.from), side(a, b.to))
}

// The number that's `part` parts in `whole` of the way from `from` to `to`, times `whole`.
spec fn blend(from: Int, to: Int, part: Int, whole: Int) -> Int {
  (whole - part) * from + part * to
}

// Whether the point that's `s` parts in `whole` along `a` is the one that's `t` parts along `b`.
spec fn coincide(a: Segment, s: Int, b: Segment, t: Int, whole: Int) -> Bool {
  whole > 0
    and 0 <= s <= whole
    and 0 <= t <= whole
    and blend(a.from.x, a.to.x, s, whole) == blend(b.from.x, b.to.x, t, whole)
    and blend(a.from.y, a.to.y, s, whole) == blend(b.from.y, b.to.y, t, whole)
}

// `meets` never misses a point that two segments share, even one that's between grid points.
pub proof fn no_meeting_is_missed(a: Segment, s: Int, b: Segment, t: Int, whole: Int) {
  require coincide(a, s, b, t, whole)
  claim touch(a, b)

  spans_share(a.from.x, a.to.x, s, b.from.x, b.to.x, t, whole)
  spans_share(a.from.y, a.to.y, s, b.from.y, b.to.y, t, whole)

  // Each segment straddles the other's line.
  straddles(a, s, b, t, whole)
  straddles(b, t, a, s, whole)
}

// Segments that are joined end to start share no other point, unless `is_retraced_by` says so.
pub proof fn no_retracing_is_missed(a: Segment, s: Int, b: Segment, t: Int, whole: Int) {
  require a.to == b.from and coincide(a, s, b, t, whole) and (s < whole or t > 0)
  claim doubles_back(a, b)

  are_opposed(
    a.to.x - a.from.x,
    a.to.y - a.from.y,
    whole - s,
    b.to.x - b.from.x,
    b.to.y - b.from.y,
    t,
  )
}

// If some of (x, y) and some of (u, v) add up to nothing, the two point in opposite directions.
proof fn are_opposed(x: Int, y: Int, some_xy: Int, u: Int, v: Int, some_uv: Int) {
  require some_xy >= 0 and some_uv >= 0 and some_xy + some_uv > 0
  require some_xy * x + some_uv * u == 0 and some_xy * y + some_uv * v == 0
  claim x * (v + y) - y * (u + x) == 0 and x * u + y * v <= 0
}

proof fn spans_share(a: Int, b: Int, s: Int, c: Int, d: Int, t: Int, whole: Int) {
  require whole > 0 and 0 <= s <= whole and 0 <= t <= whole
  require blend(a, b, s, whole) == blend(c, d, t, whole)
  claim spans_overlap(a, b, c, d)
}

pub spec fn side(line: Segment, point: Point) -> Int {
  (line.to.x - line.from.x) * (point.y - line.from.y)
    - (line.to.y - line.from.y) * (point.x - line.from.x)
}

// The shared point is on `a`, so the ends of `b` can't both be on one side of it.
proof fn straddles(a: Segment, s: Int, b: Segment, t: Int, whole: Int) {
  require coincide(a, s, b, t, whole)
  claim is_straddled(a, b)

  prove blend(side(a, b.from), side(a, b.to), t, whole) == 0
}

spec data Meeting { s: Int, t: Int, whole: Int }

spec fn meet_at(a: Segment, b: Segment, meeting: Meeting) -> Bool {
  coincide(a, meeting.s, b, meeting.t, meeting.whole)
}

// `meets` never finds a meeting where there's none.
pub proof fn no_meeting_is_invented(a: Segment, b: Segment) {
  require touch(a, b)
  claim any meeting: Meeting { meet_at(a, b, meeting) }

  prove side(a, b.from) - side(a, b.to) == side(b, a.to) - side(b, a.from)

  if side(a, b.from) != side(a, b.to) {
    spec (s, t) = (side(b, a.from).abs(), side(a, b.from).abs())
    spec whole = (side(a, b.from) - side(a, b.to)).abs()
    prove meet_at(a, b, Meeting { s, t, whole })
  } else {
    one_has_an_end(a, b)
    if is_in_box(a, b.from) {
      lies_on(a, b.from)
      prove meet_at(a, b, Meeting { s: steps(a.from, b.from), t: 0, whole: parts_of(a) })
    } else if is_in_box(a, b.to) {
      lies_on(a, b.to)
      prove meet_at(a, b, Meeting { s: steps(a.from, b.to), t: parts_of(a), whole: parts_of(a) })
    } else {
      lies_on(b, a.from)
      prove meet_at(a, b, Meeting { s: 0, t: steps(b.from, a.from), whole: parts_of(b) })
    }
  }
}

// Nor does `is_retraced_by`, apart from refusing a segment that has no length.
pub proof fn no_retracing_is_invented(a: Segment, b: Segment) {
  require a.to == b.from and doubles_back(a, b)
  claim any meeting: Meeting {
    meet_at(a, b, meeting) and (meeting.s < meeting.whole or meeting.t > 0)
  }

  spec (back, on) = (steps(a.from, a.to), steps(b.from, b.to))
  cancel_out(a.to.x - a.from.x, a.to.y - a.from.y, b.to.x - b.from.x, b.to.y - b.from.y)
  if back == 0 {
    prove meet_at(a, b, Meeting { s: 0, t: 0, whole: 1 })
  } else {
    prove meet_at(a, b, Meeting { s: back, t: back, whole: back + on })
  }
}

proof fn cancel_out(x: Int, y: Int, u: Int, v: Int) {
  require x * v == y * u and x * u + y * v <= 0
  claim (u.abs() + v.abs()) * x + (x.abs() + y.abs()) * u == 0
  claim (u.abs() + v.abs()) * y + (x.abs() + y.abs()) * v == 0
}

spec fn is_in_box(line: Segment, point: Point) -> Bool {
  boxes_overlap(line, Segment { from: point, to: point })
}

// How far it is from one point to another, along the grid's lines.
spec fn steps(from: Point, to: Point) -> Int { (to.x - from.x).abs() + (to.y - from.y).abs() }

spec fn parts_of(line: Segment) -> Int { max(steps(line.from, line.to), 1) }

proof fn lies_on(line: Segment, point: Point) {
  require side(line, point) == 0 and is_in_box(line, point)

  spec (part, whole) = (steps(line.from, point), parts_of(line))
  claim part <= whole
  claim blend(line.from.x, line.to.x, part, whole) == whole * point.x
  claim blend(line.from.y, line.to.y, part, whole) == whole * point.y
}

// Of two segments that are in line and overlap, one has an end of the other.
proof fn one_has_an_end(a: Segment, b: Segment) {
  require boxes_overlap(a, b)
  require side(a, b.from) == 0 and side(a, b.to) == 0 and side(b, a.from) == 0
  claim is_in_box(a, b.from) or is_in_box(a, b.to) or is_in_box(b, a.from)

  is_in_box_by_either(a, b.from)
  is_in_box_by_either(a, b.to)
}

// Along a line that isn't upright, x says where a point is. Along one that isn't level, y does.
proof fn is_in_box_by_either(line: Segment, point: Point) {
  require side(line, point) == 0

  spec (from, to) = (line.from, line.to)
  claim if from.x != to.x and min(from.x, to.x) <= point.x <= max(from.x, to.x) {
    is_in_box(line, point)
  }

  claim if from.y != to.y and min(from.y, to.y) <= point.y <= max(from.y, to.y) {
    is_in_box(line, point)
  }

  claim if from.x == to.x and from.y != to.y { point.x == from.x }
  claim if from.y == to.y and from.x != to.x { point.y == from.y }
}
