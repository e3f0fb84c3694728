// Measuring and tidying a line that's drawn by hand. A line here is one or more points on the page.
import ./vector { Vector }

pub fn length(line: [Vector]) -> F64 {
  var total = 0.0
  for i in 1..line.size { total += line[i - 1].distance_to(line[i]) }
  total
}

// A position on a line, which is on the segment that starts at `line[index]`.
pub data Spot { index: Size, at: Vector, along: F64 }

pub fn nearest(line: [Vector], target: Vector) -> Spot {
  var best = Spot { index: 0, at: line[0], along: 0.0 }, traveled = 0.0
  for i in 1..line.size {
    at = nearest_between(line[i - 1], line[i], target)
    if at.distance_to(target) < best.at.distance_to(target) {
      best = Spot { index: i - 1, at, along: traveled + line[i - 1].distance_to(at) }
    }

    traveled += line[i - 1].distance_to(line[i])
  }

  best
}

pub fn distance(line: [Vector], target: Vector) -> F64 {
  nearest(line, target).at.distance_to(target)
}

fn nearest_between(from: Vector, to: Vector, target: Vector) -> Vector {
  step = to - from
  if step.dot(step) == 0.0 { return from }
  from.toward(to, ((target - from).dot(step) / step.dot(step)).clamp(0.0, 1.0))
}

// The same line, with points added so that none is more than `step` from the next.
pub fn subdivided(line: [Vector], step: F64) -> List<Vector> {
  var points: List<Vector> = [line[0]]
  for i in 1..line.size {
    count = (line[i - 1].distance_to(line[i]) / step).ceil().to_int_clamped(1, 10_000)
    for part in 1..=count {
      points.push(line[i - 1].toward(line[i], F64(part) / F64(count)))
    }
  }

  points
}

// Evens out the tremor among points that are less than `span` apart. A sharp turn is left alone,
// since it may be the tip of a beak.
pub fn steadied(line: [Vector], span: F64) -> List<Vector> {
  var points = line.list()
  for i in 2..line.size {
    (before, after) = (line[i - 1] - line[i - 2], line[i] - line[i - 1])
    is_gentle = before.dot(after) > 0.4 * before.length() * after.length()
    if is_gentle and max(before.length(), after.length()) < span {
      points[i - 1] = line[i - 1] + (after - before) / 4.0
    }
  }

  points
}

// Leaves out the points that the line can do without, if it may stray by `tolerance`. This is
// Douglas and Peucker's method, which keeps the farthest points and so doesn't blunt a tip.
pub fn simplified(line: [Vector], tolerance: F64) -> List<Vector> {
  var kept: List<Vector> = [line[0]], start = 0
  var ends: List<Int> = if line.size > 1 { [line.size - 1] } else { [] }
  while ends.last() is some(end) {
    chord = [line[start], line[end]]
    strays = line[start + 1..end].map(point => distance(chord, point))
    if strays.max() is some(worst) and worst > tolerance {
      ends.push(start + 1 + (strays.find(worst) else panic("the largest is among them")))
    } else {
      kept.push(line[end])
      start = end
      ends.truncate(ends.size - 1)
    }
  }

  kept
}

// Leaves out each point that's within `gap` of one that has been kept.
pub fn thinned(points: [Vector], gap: F64) -> List<Vector> {
  var kept = List<Vector>()
  for point in points {
    if kept.all(other => other.distance_to(point) > gap) { kept.push(point) }
  }

  kept
}
