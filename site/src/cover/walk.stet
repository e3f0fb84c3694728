// A walk round a ring that never crosses itself keeps the same winding on its inner side. This is
// the first half of Jordan's curve theorem for polygons, and jordan.stet has the rest.
import ./ray {
  Arrow, Line, Position, between, cancels_round, course, cross, crossing, half_plane_passes_by, hit,
  in_half_plane, is_ring, is_within, mix, mix_is_within, next, one_ray_or_the_other, only_at,
  opposite, outward, passes_by, position, seen, sum_of_two, winding,
}

// Whether a line that's parallel to `rim` can be drawn between `a` and `b`.
pub spec fn separates(rim: Arrow, a: Line, b: Line) -> Bool {
  is_within(rim, between(a.from, b.from))
    and is_within(rim, between(a.from, b.to))
    and is_within(rim, between(a.to, b.from))
    and is_within(rim, between(a.to, b.to))
}

pub spec fn are_apart(a: Line, b: Line) -> Bool {
  opaque

  any rim: Arrow { separates(rim, a, b) }
}

// Whether `b` doesn't go straight back the way that `a` came.
pub spec fn goes_on(a: Line, b: Line) -> Bool {
  opaque

  any rim: Arrow { is_within(rim, course(a)) and is_within(rim, course(b)) }
}

pub spec fn keep_clear(lines: [Line], i: Int, j: Int) -> Bool {
  require 0 <= i < lines.size and 0 <= j < lines.size

  if j == next(lines, i) { return goes_on(lines[i], lines[j]) }
  i == j or i == next(lines, j) or are_apart(lines[i], lines[j])
}

pub spec fn is_simple_ring(lines: [Line]) -> Bool {
  is_ring(lines) and every i in 0..lines.size {
    every j in 0..lines.size { keep_clear(lines, i, j) }
  }
}

// Whether `at` is `part` parts in `at.scale` of the way along a line, and past its start.
pub spec fn is_along(line: Line, part: Int, at: Position) -> Bool {
  0 < part <= at.scale
    and at.x == at.scale * line.from.x + part * course(line).x
    and at.y == at.scale * line.from.y + part * course(line).y
}

spec fn previous(lines: [Line], index: Int) -> Int {
  if index == 0 { lines.size - 1 } else { index - 1 }
}

// The winding just inside a line, at its start.
spec fn level_at(lines: [Line], index: Int) -> Int {
  opaque

  require 0 <= index < lines.size

  (came, goes) = (course(lines[previous(lines, index)]), course(lines[index]))
  winding(lines, position(lines[index].from))
    + crossing(opposite(came), opposite(goes))
    + outward(goes)
}

// The winding just inside a ring. It's 1 if the ring is clockwise, and otherwise 0.
pub spec fn level(lines: [Line]) -> Int {
  if lines.size == 0 { 0 } else { level_at(lines, 0) }
}

// As one walks from `start` to `at`, whether `point` goes across the ray.
spec fn swept(start: Arrow, at: Position, point: Arrow) -> Int {
  crossing(between(start, point), seen(at, point))
}

// How a line's hit changes on that walk, other than by one of its ends going across the ray.
spec fn jump(start: Arrow, at: Position, line: Line) -> Int {
  hit(at, line)
    - hit(position(start), line)
    - swept(start, at, line.to)
    + swept(start, at, line.from)
}

proof fn walk_keeps_within(rim: Arrow, path: Line, part: Int, at: Position, point: Arrow) {
  require is_along(path, part, at)
  require is_within(rim, between(path.from, point))
  require is_within(rim, between(path.to, point)) or (point == path.to and part < at.scale)
  claim is_within(rim, seen(at, point))

  prove cross(rim, seen(at, point))
    == (at.scale - part) * cross(rim, between(path.from, point))
      + part * cross(rim, between(path.to, point))
}

proof fn no_jump_within(rim: Arrow, start: Arrow, at: Position, line: Line) {
  require is_within(rim, between(start, line.from)) and is_within(rim, between(start, line.to))
  require is_within(rim, seen(at, line.from)) and is_within(rim, seen(at, line.to))
  claim jump(start, at, line) == 0 and passes_by(seen(at, line.from), seen(at, line.to))

  // The four sides of the shape that the line sweeps out are all in one half of the plane.
  in_half_plane(rim, seen(at, line.from), seen(at, line.to))
  in_half_plane(rim, between(start, line.from), between(start, line.to))
  in_half_plane(rim, between(start, line.from), seen(at, line.from))
  in_half_plane(rim, between(start, line.to), seen(at, line.to))
  half_plane_passes_by(rim, seen(at, line.from), seen(at, line.to))
}

proof fn past_a_far_line(path: Line, part: Int, at: Position, line: Line) {
  require is_along(path, part, at) and are_apart(path, line)
  claim jump(path.from, at, line) == 0 and passes_by(seen(at, line.from), seen(at, line.to))

  prove every rim: Arrow {
    if separates(rim, path, line) {
      jump(path.from, at, line) == 0 and passes_by(seen(at, line.from), seen(at, line.to))
    }
  } by {
    walk_keeps_within(rim, path, part, at, line.from)
    walk_keeps_within(rim, path, part, at, line.to)
    no_jump_within(rim, path.from, at, line)
  }
}

proof fn along_itself(path: Line, part: Int, at: Position) {
  require is_along(path, part, at)
  claim jump(path.from, at, path) == 0 and hit(at, path) == 0

  prove cross(seen(at, path.from), seen(at, path.to)) == 0
}

proof fn off_the_last_line(rim: Arrow, last: Line, path: Line, part: Int, at: Position) {
  require is_along(path, part, at) and last.to == path.from
  require is_within(rim, course(last)) and is_within(rim, course(path))
  claim jump(path.from, at, last) == crossing(opposite(course(last)), opposite(course(path)))
  claim passes_by(seen(at, last.from), seen(at, last.to))

  spec back = opposite(rim)
  spec came = opposite(course(last))
  spec goes = opposite(course(path))
  mix_is_within(back, at.scale, came, part, goes)
  mix_is_within(back, 0, came, part, goes)
  prove seen(at, last.to) == mix(0, came, part, goes)
  in_half_plane(back, seen(at, last.from), seen(at, last.to))
  in_half_plane(back, came, goes)
  half_plane_passes_by(back, seen(at, last.from), seen(at, last.to))
}

proof fn up_to_the_next_line(rim: Arrow, path: Line, part: Int, at: Position, line: Line) {
  require is_along(path, part, at) and path.to == line.from
  require is_within(rim, course(path)) and is_within(rim, course(line))
  claim jump(path.from, at, line)
    == if part < at.scale { 0 } else { -crossing(course(path), course(line)) }
  claim part == at.scale or passes_by(seen(at, line.from), seen(at, line.to))

  walk_keeps_within(rim, path, part, at, line.to)
  if part < at.scale {
    no_jump_within(rim, path.from, at, line)
  } else {
    prove seen(at, line.from) == Arrow { x: 0, y: 0 }
    in_half_plane(rim, course(path), between(path.from, line.to))
    in_half_plane(rim, between(path.from, line.to), seen(at, line.to))
    in_half_plane(rim, course(path), course(line))
  }
}

spec fn on_leaving(lines: [Line], index: Int) -> Int {
  require 0 <= index < lines.size

  crossing(opposite(course(lines[previous(lines, index)])), opposite(course(lines[index])))
}

spec fn on_arriving(lines: [Line], index: Int, part: Int, at: Position) -> Int {
  require 0 <= index < lines.size

  if part < at.scale {
    0
  } else {
    -crossing(course(lines[index]), course(lines[next(lines, index)]))
  }
}

spec fn expected_jump(lines: [Line], index: Int, part: Int, at: Position, other: Int) -> Int {
  require 0 <= index < lines.size

  only_at(other, previous(lines, index), on_leaving(lines, index))
    + only_at(other, next(lines, index), on_arriving(lines, index, part, at))
}

proof fn past_any_line(lines: [Line], index: Int, part: Int, at: Position, other: Int) {
  require is_simple_ring(lines) and 0 <= index < lines.size and 0 <= other < lines.size
  require is_along(lines[index], part, at)

  spec path = lines[index]
  spec line = lines[other]
  spec jumps_so = jump(path.from, at, line) == expected_jump(lines, index, part, at, other)
  spec is_missed =
    other == index or part == at.scale or passes_by(seen(at, line.from), seen(at, line.to))
  claim jumps_so and is_missed

  prove keep_clear(lines, index, other) and keep_clear(lines, other, index)
  if other == index {
    along_itself(path, part, at)
  } else if other == next(lines, index) {
    prove every rim: Arrow {
      if is_within(rim, course(path)) and is_within(rim, course(line)) { jumps_so and is_missed }
    } by {
      up_to_the_next_line(rim, path, part, at, line)
    }
  } else if other == previous(lines, index) {
    prove every rim: Arrow {
      if is_within(rim, course(line)) and is_within(rim, course(path)) { jumps_so and is_missed }
    } by {
      off_the_last_line(rim, line, path, part, at)
    }
  } else {
    // This is where it matters that the ring never crosses itself.
    past_a_far_line(path, part, at, line)
  }
}

// The winding doesn't change on a walk along a line, since no other line is in the way.
proof fn walk(lines: [Line], index: Int, part: Int, at: Position) {
  require is_simple_ring(lines) and 0 <= index < lines.size and is_along(lines[index], part, at)
  claim winding(lines, at)
    == level_at(lines, index) - outward(course(lines[index])) + on_arriving(lines, index, part, at)

  spec start = lines[index].from
  prove every other, line in lines {
    jump(start, at, line) == expected_jump(lines, index, part, at, other)
  } by {
    past_any_line(lines, index, part, at, other)
  }

  spec behind = previous(lines, index)
  spec ahead = next(lines, index)
  spec leaving = on_leaving(lines, index)
  spec arriving = on_arriving(lines, index, part, at)
  cancels_round(
    lines,
    line => hit(at, line),
    line => hit(position(start), line),
    point => swept(start, at, point),
    i => only_at(i, behind, leaving) + only_at(i, ahead, arriving),
  )
  sum_of_two(
    lines.size,
    i => only_at(i, behind, leaving) + only_at(i, ahead, arriving),
    behind,
    leaving,
    ahead,
    arriving,
  )
}

proof fn level_is_kept(lines: [Line], index: Int) {
  require is_simple_ring(lines) and 0 <= index < lines.size
  claim level_at(lines, index) == level(lines)
  decreases index

  if index > 0 {
    level_is_kept(lines, index - 1)
    spec came = course(lines[index - 1])
    spec goes = course(lines[index])
    prove every rim: Arrow {
      if is_within(rim, came) and is_within(rim, goes) { passes_by(came, goes) }
    } by {
      half_plane_passes_by(rim, came, goes)
    }

    one_ray_or_the_other(came, goes)
    walk(lines, index - 1, 1, position(lines[index].from))
  }
}

// A hair to the right of a line, the winding is the ring's level, or one less if that's outside.
pub proof fn beside_a_line(lines: [Line], index: Int, part: Int, at: Position) {
  require is_simple_ring(lines) and 0 <= index < lines.size
  require is_along(lines[index], part, at) and part < at.scale
  claim winding(lines, at) == level(lines) - outward(course(lines[index]))
  claim hit(at, lines[index]) == 0
  claim every other, line in lines {
    other == index or passes_by(seen(at, line.from), seen(at, line.to))
  } by {
    past_any_line(lines, index, part, at, other)
  }

  walk(lines, index, part, at)
  level_is_kept(lines, index)
}
