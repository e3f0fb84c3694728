// Trims an outline to a rectangle. What's inside and what joins what is worked out in whole
// numbers, so an outline that just touches the border is never taken for one that crosses it.
import ./geometry { Point, Segment }
import ./outline { contains }
import ./vector { Vector }

pub data Frame { low: Point, high: Point }

pub fn Frame.around(points: [Point]) -> Frame {
  var low = points[0], high = points[0]
  for point in points {
    low = Point(min(low.x, point.x), min(low.y, point.y))
    high = Point(max(high.x, point.x), max(high.y, point.y))
  }

  Frame { low, high }
}

pub fn Frame.shifted(self, dx: Int, dy: Int) -> Frame {
  Frame { low: Point(@low.x + dx, @low.y + dy), high: Point(@high.x + dx, @high.y + dy) }
}

pub fn Frame.holds(self, other: Frame) -> Bool {
  @low.x <= other.low.x <= other.high.x <= @high.x
    and @low.y <= other.low.y <= other.high.y <= @high.y
}

// Whether the box that has `a` and `b` at opposite corners reaches past the border.
pub fn Frame.is_entered_by(self, a: Point, b: Point) -> Bool {
  (a.x > @low.x or b.x > @low.x)
    and (a.x < @high.x or b.x < @high.x)
    and (a.y > @low.y or b.y > @low.y)
    and (a.y < @high.y or b.y < @high.y)
}

fn Frame.surrounds(self, point: Point) -> Bool { @is_entered_by(point, point) }

// `whole` is above zero.
data Fraction { part: Int, whole: Int = 1 }

// The whole numbers are compared first, since multiplying out could overflow.
fn Fraction.is_below(self, other: Fraction) -> Bool {
  (own, others) = (@part.floor_div(@whole), other.part.floor_div(other.whole))
  if own != others { return own < others }
  @part.floor_mod(@whole) * other.whole < other.part.floor_mod(other.whole) * @whole
}

// How far along a segment it comes inside the frame, and how far along it leaves.
fn Frame.span(self, segment: Segment) -> (Fraction, Fraction)? {
  (from, to) = (segment.from, segment.to)
  if not @is_entered_by(from, to) { return none }
  var enters = Fraction { part: 0 }, leaves = Fraction { part: 1 }
  for (start, end, low, high) in [
    (from.x, to.x, @low.x, @high.x),
    (from.y, to.y, @low.y, @high.y),
  ] {
    if start == end { continue }
    (near, far) = if start < end {
      (low - start, high - start)
    } else {
      (start - high, start - low)
    }

    whole = (end - start).abs()
    if enters.is_below(Fraction { part: near, whole }) { enters = Fraction { part: near, whole } }
    if (Fraction { part: far, whole }).is_below(leaves) { leaves = Fraction { part: far, whole } }
  }

  if enters.is_below(leaves) { (enters, leaves) } else { none }
}

// A place on the border. `along` is how far it is, clockwise, from the top left corner.
data Gate { at: Vector, along: Fraction }

fn Frame.gate(self, segment: Segment, share: Fraction) -> Gate {
  whole = share.whole
  x = segment.from.x * whole + (segment.to.x - segment.from.x) * share.part
  y = segment.from.y * whole + (segment.to.y - segment.from.y) * share.part
  (across, down) = (x - @low.x * whole, y - @low.y * whole)
  (width, height) = ((@high.x - @low.x) * whole, (@high.y - @low.y) * whole)
  part = if down == 0 or across == width {
    across + down
  } else {
    2 * (width + height) - across - down
  }

  Gate { at: Vector(F64(x), F64(y)) / F64(whole), along: Fraction { part, whole } }
}

fn Frame.corners(self) -> List<Gate> {
  [@low, Point(@high.x, @low.y), @high, Point(@low.x, @high.y)].map(corner => {
    @gate(Segment { from: corner, to: corner }, Fraction { part: 0 })
  })
}

// A stretch of the outline that's inside the frame, from the border to the border. If it ends at a
// joint on the border, `turns_right` says which way the outline goes on.
data Run { entry: Gate, between: List<Vector>, exit: Gate, turns_right: Bool }

// `start` is a segment that doesn't begin inside the frame.
fn Frame.runs(self, outline: [Segment], start: Size) -> List<Run> {
  var runs = List<Run>(), entry: Gate? = none, between = List<Vector>()
  for i in start..start + outline.size {
    segment = outline[i % outline.size]
    if not @is_entered_by(segment.from, segment.to) { continue }
    if not @surrounds(segment.from) {
      (enters, _) = @span(segment) else continue
      entry = @gate(segment, enters)
    }

    if @surrounds(segment.to) {
      between.push(position(segment.to))
    } else {
      (_, leaves) = @span(segment) else panic("this segment has been inside")
      runs.push(Run {
        entry: entry.take() else panic("what leaves has entered"),
        between: replace(edit between, []),
        exit: @gate(segment, leaves),
        turns_right: segment.side_of(outline[(i + 1) % outline.size].to) > 0,
      })
    }
  }

  runs
}

pub fn position(point: Point) -> Vector { Vector(F64(point.x), F64(point.y)) }

// Each separate part of a sound, clockwise outline that's inside the frame. They're clockwise too.
pub fn parts(outline: [Segment], frame: Frame) -> List<List<Vector>> {
  start = outline.find_where(segment => not frame.surrounds(segment.from))
    else return [outline.map(segment => position(segment.from))]
  var runs = frame.runs(outline, start)
  if runs.is_empty() {
    middle = Point((frame.low.x + frame.high.x) / 2, (frame.low.y + frame.high.y) / 2)
    return if contains(outline, middle) { [frame.corners().map(corner => corner.at)] } else { [] }
  }

  runs.sort_with((a, b) => a.entry.along.is_below(b.entry.along))
  var found = List<List<Vector>>(), is_used = List.filled(runs.size, false)
  for first in 0..runs.size {
    var part = List<Vector>(), index = first
    while not is_used[index] {
      is_used[index] = true
      run = runs[index]
      index = next_run(runs, run)
      part.push(run.entry.at)
      part.extend(run.between)
      if not is_joined(run, runs[index]) {
        part.push(run.exit.at)
        part.extend(frame.corners_between(run.exit.along, runs[index].entry.along))
      }
    }

    if not part.is_empty() { found.push(part) }
  }

  found
}

// A part's outline follows the border clockwise to the next entry. Where the outline only touches
// the border and comes back, that's either the tip of one part, or a notch between two.
fn next_run(runs: [Run], run: Run) -> Size {
  passed = runs.partition_point(other => {
    not run.exit.along.is_below(other.entry.along) and not is_joined(run, other)
  })

  passed % runs.size
}

fn is_joined(run: Run, next: Run) -> Bool {
  (exit, entry) = (run.exit.along, next.entry.along)
  run.turns_right and not exit.is_below(entry) and not entry.is_below(exit)
}

fn Frame.corners_between(self, from: Fraction, to: Fraction) -> List<Vector> {
  later = @corners().filter(corner => from.is_below(corner.along))
  passed = if from.is_below(to) {
    later.filter(corner => corner.along.is_below(to))
  } else {
    later + @corners().filter(corner => corner.along.is_below(to))
  }

  passed.map(corner => corner.at)
}
