import ./helpers { polygon }

const notched: List<Segment> = polygon([(0, 0), (10, 0), (10, 10), (5, 4), (0, 10)])

test "a notched square is simple, and its notch is outside it" {
  expect clashes(notched).is_empty()
  expect double_area(notched) == 140
  expect contains(notched, Point(5, 2)) and contains(notched, Point(1, 4))
  expect not contains(notched, Point(5, 7)) and not contains(notched, Point(-1, 4))
}

test "a bow tie clashes where its two diagonals cross" {
  bow = polygon([(0, 0), (10, 10), (10, 0), (0, 10)])
  expect clashes(bow) == [Clash { earlier: bow[0], later: bow[2] }]
}

test "touching counts as a clash, and so does a spike with no width" {
  expect clashes(polygon([(0, 0), (10, 0), (10, 10), (5, 0), (0, 10)])).size == 2
  expect not clashes(polygon([(0, 0), (10, 0), (15, 0), (10, 0), (0, 10)])).is_empty()
  expect not clashes(polygon([(0, 0), (10, 0), (5, 0)])).is_empty()
}
