const bend: List<Vector> = [Vector(0.0, 0.0), Vector(100.0, 0.0), Vector(100.0, 50.0)]

test "the nearest spot may be between two points, or at an end" {
  expect nearest(bend, Vector(120.0, 25.0))
    == Spot { index: 1, at: Vector(100.0, 25.0), along: 125.0 }
  expect distance(bend, Vector(-3.0, 4.0)) == 5.0
  expect distance(bend[..1], Vector(3.0, 4.0)) == 5.0
}

test "simplifying takes out what subdividing put in" {
  expect subdivided(bend, 10.0).size == 16
  expect simplified(subdivided(bend, 10.0), 0.1) == bend
}

test "a simplified line stays close to every point" (points: List<(i8, i8)>) {
  line = [Vector(0.0, 0.0)] + points.map(((x, y)) => Vector(F64(x), F64(y)))
  simple = simplified(line, 20.0)
  expect line.all(point => distance(simple, point) <= 20.001)
  expect simple.last() == line.last()
}

test "steadying flattens a tremor and keeps a tip" {
  expect steadied([Vector(0.0, 0.0), Vector(10.0, 2.0), Vector(20.0, 0.0)], 50.0)[1]
    == Vector(10.0, 1.0)
  tip = [Vector(0.0, 0.0), Vector(4.0, 20.0), Vector(8.0, 0.0)]
  expect steadied(tip, 50.0) == tip
}
