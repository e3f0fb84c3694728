// How much of a patch lies inside an outline. The patch may cross itself, and fills wherever it
// winds round, as SVG has it.
import ./frame { Frame }
import ./geometry { Segment }

// `turn` is 1 if a side goes down, and -1 if it goes up. `x` is where it crosses the latest band.
data Side { top: F64, bottom: F64, top_x: F64, slope: F64, turn: Int, is_patch: Bool, x: F64 = 0.0 }

// A level segment crosses no band.
fn Side.of(segment: Segment, is_patch: Bool) -> Side? {
  (from, to) = (segment.from, segment.to)
  if from.y == to.y { return none }
  (top, bottom, turn) = if from.y < to.y { (from, to, 1) } else { (to, from, -1) }
  slope = F64(to.x - from.x) / F64(to.y - from.y)
  Side { top: F64(top.y), bottom: F64(bottom.y), top_x: F64(top.x), slope, turn, is_patch }
}

// Both are closed. They're cut into level bands in which no side ends or crosses another. What's
// shared in a band is then a row of trapezoids, which can be measured along its middle.
pub fn shared_area(patch: [Segment], outline: [Segment]) -> F64 {
  var waiting =
    patch.filter_map(it => Side.of(it, true)) + outline.filter_map(it => Side.of(it, false))
  waiting.sort_by(side => -side.top)

  levels = levels_of(patch, outline)
  var area = 0.0, crossing = List<Side>()
  for i in 1..levels.size {
    middle = (levels[i - 1] + levels[i]) / 2.0
    while waiting.last() is some(side) and side.top < middle {
      crossing.push(side)
      waiting.truncate(waiting.size - 1)
    }

    crossing.retain(side => side.bottom >= middle)
    for edit side in crossing { side.x = side.top_x + (middle - side.top) * side.slope }
    crossing.sort_by(side => side.x)
    area += shared_length(crossing) * (levels[i] - levels[i - 1])
  }

  area
}

// The heights at which the bands meet, in order, from the patch's top to its bottom.
fn levels_of(patch: [Segment], outline: [Segment]) -> List<F64> {
  sides = patch + outline
  var levels = sides.map(side => F64(side.from.y))
  frame = Frame.around(patch.map(side => side.from))
  for i, side in patch {
    for other in sides[i + 1..] {
      if not side.meets(other) { continue }
      (start, end) = (F64(side.side_of(other.from)), F64(side.side_of(other.to)))
      if start * end < 0.0 {
        levels.push(F64(other.from.y) + F64(other.to.y - other.from.y) * start / (start - end))
      }
    }
  }

  levels.retain(level => F64(frame.low.y) <= level <= F64(frame.high.y))
  levels.sort()
  levels.dedup()
  levels
}

// How much of a band's middle is inside both, given the sides that cross it from left to right.
fn shared_length(sides: [Side]) -> F64 {
  var length = 0.0, last_x = 0.0, round_patch = 0, round_outline = 0
  for side in sides {
    if round_patch != 0 and round_outline != 0 { length += side.x - last_x }
    if side.is_patch { round_patch += side.turn } else { round_outline += side.turn }
    last_x = side.x
  }

  length
}
