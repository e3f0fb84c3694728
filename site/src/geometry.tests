fn segment(x1: Int, y1: Int, x2: Int, y2: Int) -> Segment {
  Segment { from: Point(x1, y1), to: Point(x2, y2) }
}

test "segments meet where they cross, touch or overlap" {
  line = segment(0, 0, 10, 10)
  expect line.meets(segment(0, 9, 9, 0))
  expect line.meets(segment(5, 5, 9, 0))
  expect line.meets(segment(10, 10, 20, 0))
  expect line.meets(segment(8, 8, 20, 20))
}

test "a near miss isn't a meeting" {
  line = segment(0, 0, 10, 10)
  expect not line.meets(segment(6, 5, 9, 0))
  expect not line.meets(segment(1, 0, 11, 10))
  expect not line.meets(segment(11, 11, 20, 20))
}

test "only a turn straight back retraces a segment" {
  line = segment(0, 0, 10, 0)
  expect line.is_retraced_by(segment(10, 0, 4, 0))
  expect not line.is_retraced_by(segment(10, 0, 4, 1))
  expect not line.is_retraced_by(segment(10, 0, 14, 0))
}

type Small = Int where 0 <= it <= 3

// Tries every point of the two segments that could be common to them. On so small a grid, lines
// cross at a fraction whose denominator is at most 18.
fn share_a_point(a: Segment, b: Segment) -> Bool {
  any whole in 1..=18 {
    any s in 0..=whole {
      any t in 0..=whole { scaled_point(a, s, whole) == scaled_point(b, t, whole) }
    }
  }
}

fn scaled_point(line: Segment, part: Int, whole: Int) -> Point {
  Point(
    line.from.x * whole + (line.to.x - line.from.x) * part,
    line.from.y * whole + (line.to.y - line.from.y) * part,
  )
}

test "segments meet only if they really share a point" (a: [Small; 4], b: [Small; 4]) {
  (first, second) = (segment(a[0], a[1], a[2], a[3]), segment(b[0], b[1], b[2], b[3]))
  expect first.meets(second) == share_a_point(first, second)
}
