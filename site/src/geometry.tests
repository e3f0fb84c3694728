fn segment(x1: Int, y1: Int, x2: Int, y2: Int) -> Segment {
  Segment { from: Point(x1, y1), to: Point(x2, y2) }
}

test "segments meet where they cross, touch or overlap" {
  line = segment(0, 0, 10, 10)
  expect line.meets(segment(0, 9, 9, 0))
  expect line.meets(segment(5, 5, 9, 0))
  expect line.meets(segment(10, 10, 20, 0))
  expect line.meets(segment(8, 8, 20, 20))
}

test "a near miss isn't a meeting" {
  line = segment(0, 0, 10, 10)
  expect not line.meets(segment(6, 5, 9, 0))
  expect not line.meets(segment(1, 0, 11, 10))
  expect not line.meets(segment(11, 11, 20, 20))
}

test "only a turn straight back retraces a segment" {
  line = segment(0, 0, 10, 0)
  expect line.is_retraced_by(segment(10, 0, 4, 0))
  expect not line.is_retraced_by(segment(10, 0, 4, 1))
  expect not line.is_retraced_by(segment(10, 0, 14, 0))
}
