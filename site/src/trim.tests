import random

import ./helpers { area_of, closed, polygon, stroke }
import ./outline { clashes, double_area }
import ./vector { position }

fn part_outlines(outline: [Segment], frame: Frame) -> List<List<Vector>> {
  parts(outline, frame).map(part => part.map(vertex => vertex.position()))
}

fn trimmed(points: [(Int, Int)], width: Int, height: Int) -> List<List<Vector>> {
  part_outlines(polygon(points), Frame { low: Point(0, 0), high: Point(width, height) })
}

const notched: List<(Int, Int)> = [(0, -5), (10, -5), (10, 8), (7, 8), (5, 0), (3, 8), (0, 8)]

test "parts that meet only at a point are separate" {
  expect trimmed(notched, 10, 4)
    == [stroke([(5, 0), (4, 4), (0, 4), (0, 0)]), stroke([(6, 4), (5, 0), (10, 0), (10, 4)])]
}

test "a tip that touches the border is a corner of one part" {
  expect trimmed([(5, 0), (9, 8), (1, 8)], 10, 4) == [stroke([(5, 0), (7, 4), (3, 4)])]
}

test "an outline that only touches the frame gives nothing" {
  expect trimmed([(2, -4), (8, -4), (5, 0)], 10, 4).is_empty()
  expect trimmed([(0, -4), (10, -4), (10, 0), (0, 0)], 10, 4).is_empty()
  expect trimmed([(-3, -3), (3, -3), (-3, 3)], 10, 4).is_empty()
}

test "a frame that's inside the outline is the only part" {
  expect trimmed([(0, 0), (99, 0), (0, 99)], 10, 4) == [stroke([(0, 0), (10, 0), (10, 4), (0, 4)])]
}

// A sound outline on a coarse grid, so that joints and edges often lie on the border.
fn tangle(edit rng: random.Rng) -> List<Point> {
  var points: List<Point> = [Point(0, 0), Point(6, 1), Point(2, 6)]
  for _ in 0..rng.below(80) {
    var tried = copy points
    tried.insert(rng.below(points.size), Point(rng.below(7), rng.below(7)))
    if clashes(closed(tried)).is_empty() and double_area(closed(tried)) > 0 { points = tried }
  }

  points
}

// A plain way to get the area: cut along one side at a time, without telling the parts apart.
fn area_inside(points: [Point], frame: Frame) -> F64 {
  var ring = points.map(position)
  for (normal, limit) in [
    (Vector(1.0, 0.0), frame.high.x), (Vector(-1.0, 0.0), -frame.low.x),
    (Vector(0.0, 1.0), frame.high.y), (Vector(0.0, -1.0), -frame.low.y),
  ] {
    var kept = List<Vector>()
    for i, from in ring {
      to = ring[(i + 1) % ring.size]
      (a, b) = (from.dot(normal) - F64(limit), to.dot(normal) - F64(limit))
      if a <= 0.0 { kept.push(from) }
      if a * b < 0.0 { kept.push(from.toward(to, a / (a - b))) }
    }

    ring = kept
  }

  area_of(ring)
}

// Every crossing is a multiple of a sixtieth, since no segment is over 6 long each way.
fn in_sixtieths(at: Vector) -> Point {
  Point(
    (at.x * 60.0).round().to_int_clamped(-999, 999),
    (at.y * 60.0).round().to_int_clamped(-999, 999),
  )
}

test "the parts are sound outlines, which are cut only along the outline and the border" {
  set_time_limit(2m)
  var rng = random.new(each(0..4)), split = 0
  for _ in 0..500 {
    points = tangle(edit rng)
    low = Point(rng.below(5) - 1, rng.below(5) - 1)
    frame = Frame { low, high: Point(low.x + 2 + rng.below(5), low.y + 2 + rng.below(5)) }
    found = part_outlines(closed(points), frame).map(part => closed(part.map(in_sixtieths)))
    if found.size > 1 { split += 1 }

    area = F64(found.sum(part => double_area(part))) / 7200.0
    expect (area - area_inside(points, frame)).abs() < 1e-9

    corners = [frame.low, Point(frame.high.x, low.y), frame.high, Point(low.x, frame.high.y)]
    lines =
      [points, corners.list()].flat_map(ring => closed(ring.map(it => in_sixtieths(position(it)))))
    for part in found {
      expect clashes(part).is_empty() and double_area(part) > 0
      for side in part {
        expect lines.any(line => {
          [side.from, side.to].all(end => line.meets(Segment { from: end, to: end }))
        })
      }
    }
  }

  expect split > 50
}

test "sliding the parts gives the very numbers that sliding the outline and the frame does" {
  var rng = random.new(1)
  for _ in 0..200 {
    (points, slide) = (tangle(edit rng), Point(rng.below(100_000), -rng.below(100_000)))
    frame = Frame { low: Point(1, 2), high: Point(3 + rng.below(3), 4 + rng.below(3)) }
    slid = closed(points.map(point => Point(point.x + slide.x, point.y + slide.y)))
    expect parts(closed(points), frame).map(part => part.map(it => it.position(slide: slide)))
      == part_outlines(slid, frame.shifted(slide.x, slide.y))
  }
}
