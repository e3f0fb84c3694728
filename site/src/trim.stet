// Trims an outline to a rectangle. What's inside and what joins what is worked out in whole
// numbers, so an outline that just touches the border is never taken for one that crosses it.
import ./frame { Frame }
import ./geometry { Point, Segment }
import ./outline { contains }
import ./vector { Vector }

// A point of a trimmed outline, which may lie between those of the grid. It's exactly `scaled`
// divided by `whole`.
pub type Vertex { scaled: Point, whole: Int = 1 }

// Where it is after a slide. That's added before anything is rounded, so two tiles that share a
// segment get the very same numbers for where it crosses the border.
pub fn Vertex.position(self, slide: Point = Point(0, 0)) -> Vector {
  Vector(F64(@scaled.x + slide.x * @whole), F64(@scaled.y + slide.y * @whole)) / F64(@whole)
}

// `whole` is above zero.
data Fraction { part: Int, whole: Int = 1 }

// The whole numbers are compared first, since multiplying out could overflow.
fn Fraction.is_below(self, other: Fraction) -> Bool {
  (own, others) = (@part.floor_div(@whole), other.part.floor_div(other.whole))
  if own != others { return own < others }
  @part.floor_mod(@whole) * other.whole < other.part.floor_mod(other.whole) * @whole
}

// How far along a segment it comes inside the frame, and how far along it leaves.
fn span(frame: Frame, segment: Segment) -> (Fraction, Fraction)? {
  (from, to) = (segment.from, segment.to)
  if not frame.is_entered_by(from, to) { return none }
  var enters = Fraction { part: 0 }, leaves = Fraction { part: 1 }
  for (start, end, low, high) in [
    (from.x, to.x, frame.low.x, frame.high.x),
    (from.y, to.y, frame.low.y, frame.high.y),
  ] {
    if start == end { continue }
    (near, far) = if start < end {
      (low - start, high - start)
    } else {
      (start - high, start - low)
    }

    whole = (end - start).abs()
    if enters.is_below(Fraction { part: near, whole }) { enters = Fraction { part: near, whole } }
    if (Fraction { part: far, whole }).is_below(leaves) { leaves = Fraction { part: far, whole } }
  }

  if enters.is_below(leaves) { (enters, leaves) } else { none }
}

// A place on the border. `along` is how far it is, clockwise, from the top left corner.
data Gate { at: Vertex, along: Fraction }

fn gate(frame: Frame, segment: Segment, share: Fraction) -> Gate {
  whole = share.whole
  x = segment.from.x * whole + (segment.to.x - segment.from.x) * share.part
  y = segment.from.y * whole + (segment.to.y - segment.from.y) * share.part
  (across, down) = (x - frame.low.x * whole, y - frame.low.y * whole)
  (width, height) = ((frame.high.x - frame.low.x) * whole, (frame.high.y - frame.low.y) * whole)
  part = if down == 0 or across == width {
    across + down
  } else {
    2 * (width + height) - across - down
  }

  Gate { at: Vertex { scaled: Point(x, y), whole }, along: Fraction { part, whole } }
}

fn corners(frame: Frame) -> List<Gate> {
  [frame.low, Point(frame.high.x, frame.low.y), frame.high, Point(frame.low.x, frame.high.y)].map(
    corner => {
      gate(frame, Segment { from: corner, to: corner }, Fraction { part: 0 })
    }
  )
}

// A stretch of the outline that's inside the frame, from the border to the border. If it ends at a
// joint on the border, `turns_right` says which way the outline goes on.
data Run { entry: Gate, between: List<Vertex>, exit: Gate, turns_right: Bool }

// `start` is a segment that doesn't begin inside the frame.
fn runs_inside(frame: Frame, outline: [Segment], start: Size) -> List<Run> {
  var runs = List<Run>(), entry: Gate? = none, between = List<Vertex>()
  for i in start..start + outline.size {
    segment = outline[i % outline.size]
    if not frame.is_entered_by(segment.from, segment.to) { continue }
    if not frame.surrounds(segment.from) {
      (enters, _) = span(frame, segment) else continue
      entry = gate(frame, segment, enters)
    }

    if frame.surrounds(segment.to) {
      between.push(Vertex { scaled: segment.to })
    } else {
      (_, leaves) = span(frame, segment) else panic("this segment has been inside")
      runs.push(Run {
        entry: entry.take() else panic("what leaves has entered"),
        between: replace(edit between, []),
        exit: gate(frame, segment, leaves),
        turns_right: segment.side_of(outline[(i + 1) % outline.size].to) > 0,
      })
    }
  }

  runs
}

// Each separate part of a sound, clockwise outline that's inside the frame. They're clockwise too.
pub fn parts(outline: [Segment], frame: Frame) -> List<List<Vertex>> {
  start = outline.find_where(segment => not frame.surrounds(segment.from))
    else return [outline.map(segment => Vertex { scaled: segment.from })]
  var runs = runs_inside(frame, outline, start)
  if runs.is_empty() {
    middle = Point((frame.low.x + frame.high.x) / 2, (frame.low.y + frame.high.y) / 2)
    return if contains(outline, middle) { [corners(frame).map(corner => corner.at)] } else { [] }
  }

  runs.sort_with((a, b) => a.entry.along.is_below(b.entry.along))
  var found = List<List<Vertex>>(), is_used = List.filled(runs.size, false)
  for first in 0..runs.size {
    var part = List<Vertex>(), index = first
    while not is_used[index] {
      is_used[index] = true
      run = runs[index]
      index = next_run(runs, run)
      part.push(run.entry.at)
      part.extend(run.between)
      if not is_joined(run, runs[index]) {
        part.push(run.exit.at)
        part.extend(corners_between(frame, run.exit.along, runs[index].entry.along))
      }
    }

    if not part.is_empty() { found.push(part) }
  }

  found
}

// A part's outline follows the border clockwise to the next entry. Where the outline only touches
// the border and comes back, that's either the tip of one part, or a notch between two.
fn next_run(runs: [Run], run: Run) -> Size {
  passed = runs.partition_point(other => {
    not run.exit.along.is_below(other.entry.along) and not is_joined(run, other)
  })

  passed % runs.size
}

fn is_joined(run: Run, next: Run) -> Bool {
  (exit, entry) = (run.exit.along, next.entry.along)
  run.turns_right and not exit.is_below(entry) and not entry.is_below(exit)
}

fn corners_between(frame: Frame, from: Fraction, to: Fraction) -> List<Vertex> {
  later = corners(frame).filter(corner => from.is_below(corner.along))
  passed = if from.is_below(to) {
    later.filter(corner => corner.along.is_below(to))
  } else {
    later + corners(frame).filter(corner => corner.along.is_below(to))
  }

  passed.map(corner => corner.at)
}
