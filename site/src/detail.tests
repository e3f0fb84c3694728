const details: List<Detail> = [
  Detail { shape: :eye, ink: :black, points: [Point(500, 500), Point(560, 580)] },
  Detail { shape: :line, ink: :gold, points: [Point(0, 500), Point(1000, 500)] },
  Detail { shape: :patch, ink: :rose, points: [Point(0, 0), Point(1000, 0), Point(500, 1000)] },
]

test "a patch goes under a line, and a line under an eye, whichever was drawn first" {
  painted = marks(:slide, details)
  expect painted.map(mark => mark.ink) == [:rose, :gold, :black, :white, :black, :white]
  expect painted[2].path == svg.circle(Vector(500.0, 500.0), 100.0)
}

test "the detail that shows at a point is the one that's found there" {
  expect topmost(:slide, details, Point(500, 500), 20.0) == 0
  expect topmost(:slide, details, Point(350, 510), 20.0) == 1
  expect topmost(:slide, details, Point(500, 200), 20.0) == 2
  expect topmost(:slide, details, Point(900, 900), 20.0) is none
}
