// A sound outline, wherever a motion and a slide lay it, winds only the way that it faces.
import ../geometry { Point, Segment, doubles_back, side, touch }
import ../motion { Motion }
import ../outline { is_closed, is_simple, sweep }
import ./area { area_follows_winding, swept_by }
import ./jordan { winds_one_way }
import ./nudge { are_short }
import ./ray { Arrow, Line, Position, between, course, cross, is_within, next, opposite, winding }
import ./walk { are_apart, goes_on, is_simple_ring, keep_clear, level, separates }

pub spec fn arrow(point: Point) -> Arrow { Arrow { x: point.x, y: point.y } }

pub spec fn line_of(segment: Segment) -> Line {
  Line { from: arrow(segment.from), to: arrow(segment.to) }
}

// -1 for a motion that flips, and otherwise 1.
pub spec fn sense(motion: Motion) -> Int {
  if motion.flips() { -1 } else { 1 }
}

spec fn turn(motion: Motion, u: Arrow) -> Arrow {
  Arrow { x: motion.xx * u.x + motion.xy * u.y, y: motion.yx * u.x + motion.yy * u.y }
}

pub spec fn lay_point(motion: Motion, slide: Arrow, point: Point) -> Arrow {
  spec turned = turn(motion, arrow(point))
  Arrow { x: turned.x + motion.dx + slide.x, y: turned.y + motion.dy + slide.y }
}

pub spec fn lay(motion: Motion, slide: Arrow, segment: Segment) -> Line {
  Line { from: lay_point(motion, slide, segment.from), to: lay_point(motion, slide, segment.to) }
}

pub spec fn laid(motion: Motion, slide: Arrow, outline: [Segment]) -> [Line] {
  outline.map(segment => lay(motion, slide, segment))
}

spec fn laid_rim(motion: Motion, rim: Arrow) -> Arrow {
  if motion.flips() { opposite(turn(motion, rim)) } else { turn(motion, rim) }
}

proof fn stays_within(motion: Motion, slide: Arrow, rim: Arrow, from: Point, to: Point) {
  require is_within(rim, between(arrow(from), arrow(to)))

  spec gap = between(lay_point(motion, slide, from), lay_point(motion, slide, to))
  claim is_within(laid_rim(motion, rim), gap)
}

// If both ends of `b` are on one side of `a`, then a line that's parallel to `a` separates them.
spec fn rim_along(a: Line, b: Line) -> Arrow {
  opaque

  claim if are_on_one_side(a, b) {
    separates(result, a, b) and separates(opposite(result), b, a)
  }

  if offset(a, b.from) > 0 { course(a) } else { opposite(course(a)) }
}

spec fn offset(line: Line, point: Arrow) -> Int { cross(course(line), between(line.from, point)) }

spec fn are_on_one_side(a: Line, b: Line) -> Bool {
  (offset(a, b.from) > 0 and offset(a, b.to) > 0) or (offset(a, b.from) < 0 and offset(a, b.to) < 0)
}

// A direction in which a line can be drawn between two lines that don't meet.
spec fn divider(a: Line, b: Line) -> Arrow {
  opaque

  if are_on_one_side(a, b) { return rim_along(a, b) }
  if are_on_one_side(b, a) { return opposite(rim_along(b, a)) }
  if max(a.from.x, a.to.x) < min(b.from.x, b.to.x) { return Arrow { x: 0, y: -1 } }
  if max(b.from.x, b.to.x) < min(a.from.x, a.to.x) { return Arrow { x: 0, y: 1 } }
  Arrow { x: if max(a.from.y, a.to.y) < min(b.from.y, b.to.y) { 1 } else { -1 }, y: 0 }
}

proof fn sides_agree(segment: Segment, point: Point) {
  claim side(segment, point) == offset(line_of(segment), arrow(point))
}

proof fn divider_separates(a: Segment, b: Segment) {
  require not touch(a, b)

  spec (first, second) = (line_of(a), line_of(b))
  claim separates(divider(first, second), first, second)

  sides_agree(a, b.from)
  sides_agree(a, b.to)
  sides_agree(b, a.from)
  sides_agree(b, a.to)
}

proof fn are_laid_apart(motion: Motion, slide: Arrow, a: Segment, b: Segment) {
  require not touch(a, b)
  claim are_apart(lay(motion, slide, a), lay(motion, slide, b))
  claim are_apart(lay(motion, slide, b), lay(motion, slide, a))

  spec rim = divider(line_of(a), line_of(b))
  divider_separates(a, b)
  stays_within(motion, slide, rim, a.from, b.from)
  stays_within(motion, slide, rim, a.from, b.to)
  stays_within(motion, slide, rim, a.to, b.from)
  stays_within(motion, slide, rim, a.to, b.to)
  prove separates(opposite(laid_rim(motion, rim)), lay(motion, slide, b), lay(motion, slide, a))
}

// The edge of a half of the plane that has both directions, if they aren't opposite.
spec fn rim_for(u: Arrow, v: Arrow) -> Arrow {
  opaque

  claim if cross(u, v) != 0 or u.x * v.x + u.y * v.y > 0 {
    is_within(result, u) and is_within(result, v)
  }

  if cross(u, v) > 0 {
    between(v, u)
  } else if cross(u, v) < 0 {
    between(u, v)
  } else {
    Arrow { x: u.y, y: -u.x }
  }
}

proof fn is_laid_onward(motion: Motion, slide: Arrow, a: Segment, b: Segment) {
  require a.to == b.from and not doubles_back(a, b)
  claim goes_on(lay(motion, slide, a), lay(motion, slide, b))

  spec (u, v) = (course(line_of(a)), course(line_of(b)))
  spec rim = rim_for(u, v)
  prove cross(u, v) == side(a, b.to)
  stays_within(motion, slide, rim, a.from, a.to)
  stays_within(motion, slide, rim, b.from, b.to)
}

pub spec fn is_sound_ring(outline: [Segment]) -> Bool {
  outline.size >= 3 and is_closed(outline) and is_simple(outline) and outline.sum(sweep) > 0
}

proof fn pair_keeps_clear(motion: Motion, slide: Arrow, outline: [Segment], i: Int, j: Int) {
  require is_sound_ring(outline) and 0 <= i < outline.size and 0 <= j < outline.size

  spec lines = laid(motion, slide, outline)
  claim keep_clear(lines, i, j)

  if j == i + 1 {
    is_laid_onward(motion, slide, outline[i], outline[j])
  } else if j == next(lines, i) {
    is_laid_onward(motion, slide, outline[i], outline[j])
  } else if i < j and i != next(lines, j) {
    are_laid_apart(motion, slide, outline[i], outline[j])
  } else if j + 1 < i {
    are_laid_apart(motion, slide, outline[j], outline[i])
  }
}

pub proof fn stays_simple(motion: Motion, slide: Arrow, outline: [Segment]) {
  require is_sound_ring(outline)

  spec lines = laid(motion, slide, outline)
  claim is_simple_ring(lines) and are_short(lines)

  prove every i in 0..lines.size {
    every j in 0..lines.size { keep_clear(lines, i, j) }
  } by {
    pair_keeps_clear(motion, slide, outline, i, j)
  }
}

spec fn slip(motion: Motion, slide: Arrow, point: Point) -> Int {
  cross(Arrow { x: motion.dx + slide.x, y: motion.dy + slide.y }, turn(motion, arrow(point)))
}

proof fn keeps_sweep(motion: Motion, slide: Arrow, segment: Segment) {
  claim swept_by(lay(motion, slide, segment))
    == sense(motion) * sweep(segment)
      + slip(motion, slide, segment.to)
      - slip(motion, slide, segment.from)
}

proof fn keeps_area(motion: Motion, slide: Arrow, outline: [Segment], count: Int) {
  require is_closed(outline) and 0 < count <= outline.size
  claim outline[..count].sum(segment => swept_by(lay(motion, slide, segment)))
    == sense(motion) * outline[..count].sum(sweep)
      + slip(motion, slide, outline[count - 1].to)
      - slip(motion, slide, outline[0].from)
  decreases count

  keeps_sweep(motion, slide, outline[count - 1])
  if count > 1 { keeps_area(motion, slide, outline, count - 1) }
}

pub proof fn never_winds_backward(motion: Motion, slide: Arrow, outline: [Segment], at: Position) {
  require is_sound_ring(outline) and at.scale > 0

  spec lines = laid(motion, slide, outline)
  claim sense(motion) * winding(lines, at) >= 0

  stays_simple(motion, slide, outline)
  keeps_area(motion, slide, outline, outline.size)
  winds_one_way(lines, at)

  // If it wound backward here, it could wind forward nowhere, and its area would be backward too.
  if (level(lines) > 0) == motion.flips() {
    prove every other: Position {
      if other.scale > 0 { sense(motion) * winding(lines, other) <= 0 }
    } by {
      winds_one_way(lines, other)
    }

    area_follows_winding(lines, sense(motion))
  }
}
