// A ring that doesn't cross itself winds round any position at most once, and the way that its area
// says. To see that, follow the ray to the first line that it hits.
import ./nudge { are_short, hit_is_kept, is_between_rows, nudged, winding_is_kept }
import ./ray {
  Arrow, Line, Position, cancels_round, course, cross, crossing, hit, next, one_ray_or_the_other,
  only_at, opposite, outward, passes_by, seen, sum_of_two, winding,
}
import ./walk { beside_a_line, is_along, is_simple_ring, keep_clear, level }

// A line that's hit is `run / rise` away along the ray.
spec fn run(u: Arrow, v: Arrow) -> Int {
  if v.y > u.y { cross(u, v) } else { -cross(u, v) }
}

spec fn rise(u: Arrow, v: Arrow) -> Int {
  if v.y > u.y { v.y - u.y } else { u.y - v.y }
}

spec fn run_to(at: Position, line: Line) -> Int { run(seen(at, line.from), seen(at, line.to)) }
spec fn rise_of(at: Position, line: Line) -> Int { rise(seen(at, line.from), seen(at, line.to)) }

spec fn is_no_farther(at: Position, a: Line, b: Line) -> Bool {
  opaque

  run_to(at, a) * rise_of(at, b) <= run_to(at, b) * rise_of(at, a)
}

proof fn nearness_chains(at: Position, a: Line, b: Line, c: Line) {
  require hit(at, a) != 0 and hit(at, b) != 0 and hit(at, c) != 0
  require not is_no_farther(at, b, a) and is_no_farther(at, b, c)
  claim is_no_farther(at, a, c)
}

// The index of the line that the ray hits first, among the first `count`, or -1 if it hits none.
spec fn first_hit(lines: [Line], at: Position, count: Int) -> Int {
  require 0 <= count <= lines.size
  claim -1 <= result < count
  decreases count

  if count == 0 { return -1 }
  best = first_hit(lines, at, count - 1)
  if hit(at, lines[count - 1]) == 0 { return best }
  if best >= 0 and is_no_farther(at, lines[best], lines[count - 1]) { best } else { count - 1 }
}

proof fn none_is_nearer(lines: [Line], at: Position, count: Int) {
  require 0 <= count <= lines.size

  spec best = first_hit(lines, at, count)
  claim best < 0 or hit(at, lines[best]) != 0
  claim every i in 0..count {
    hit(at, lines[i]) == 0 or (best >= 0 and is_no_farther(at, lines[best], lines[i]))
  }

  decreases count

  if count > 0 {
    none_is_nearer(lines, at, count - 1)
    spec earlier = first_hit(lines, at, count - 1)
    if best != earlier and earlier >= 0 {
      prove every i in 0..count - 1 {
        if hit(at, lines[i]) != 0 { is_no_farther(at, lines[best], lines[i]) }
      } by {
        nearness_chains(at, lines[best], lines[earlier], lines[i])
      }
    }
  }
}

// Where the ray hits a line.
spec fn landing(at: Position, line: Line) -> Position {
  spec zoom = rise_of(at, line)
  Position { x: zoom * at.x + run_to(at, line), y: zoom * at.y, scale: zoom * at.scale }
}

proof fn lands_on_it(at: Position, line: Line) {
  require at.scale > 0 and hit(at, line) != 0

  spec (u, v) = (seen(at, line.from), seen(at, line.to))

  require u.y != 0 and v.y != 0

  spec part = u.y.abs() * at.scale
  claim is_along(line, part, landing(at, line)) and part < landing(at, line).scale
  claim hit(at, line) == 2 * outward(course(line)) - 1

  prove v.y - u.y == at.scale * course(line).y
  prove 0 < u.y.abs() < rise(u, v)
  if v.y > u.y {
    prove hit(at, line) == 1 and course(line).y > 0
  } else {
    prove hit(at, line) == -1 and course(line).y < 0
  }
}

spec fn advanced(u: Arrow, ahead: Int, zoom: Int) -> Arrow {
  Arrow { x: zoom * u.x - ahead, y: zoom * u.y }
}

proof fn advance_keeps_crossing(u: Arrow, v: Arrow, ahead: Int, zoom: Int) {
  spec (near_u, near_v) = (advanced(u, ahead, zoom), advanced(v, ahead, zoom))

  require ahead > 0 and zoom > 0 and u.y != 0 and v.y != 0 and passes_by(near_u, near_v)
  require crossing(u, v) == 0 or ahead * rise(u, v) <= run(u, v) * zoom

  claim crossing(near_u, near_v) == crossing(u, v)

  spec left = zoom * cross(u, v) - ahead * (v.y - u.y)
  prove cross(near_u, near_v) == zoom * left
}

proof fn others_are_still_hit(at: Position, first: Line, line: Line) {
  spec there = landing(at, first)

  require hit(at, first) != 0 and (hit(at, line) == 0 or is_no_farther(at, first, line))
  require seen(at, line.from).y != 0 and seen(at, line.to).y != 0
  require passes_by(seen(there, line.from), seen(there, line.to))

  claim hit(there, line) == hit(at, line)

  spec (ahead, zoom) = (run_to(at, first), rise_of(at, first))
  prove seen(there, line.from) == advanced(seen(at, line.from), ahead, zoom)
  prove seen(there, line.to) == advanced(seen(at, line.to), ahead, zoom)
  advance_keeps_crossing(seen(at, line.from), seen(at, line.to), ahead, zoom)
}

spec fn is_at_level(lines: [Line], at: Position) -> Bool {
  winding(lines, at) == 0 or level(lines) - 1 <= winding(lines, at) <= level(lines)
}

proof fn at_level_between_rows(lines: [Line], at: Position) {
  require is_simple_ring(lines) and at.scale > 0 and is_between_rows(lines, at)
  claim is_at_level(lines, at)

  none_is_nearer(lines, at, lines.size)
  spec index = first_hit(lines, at, lines.size)
  if index >= 0 {
    spec first = lines[index]
    spec there = landing(at, first)
    lands_on_it(at, first)
    beside_a_line(lines, index, seen(at, first.from).y.abs() * at.scale, there)
    prove every i, line in lines {
      if i != index { hit(there, line) == hit(at, line) }
    } by {
      others_are_still_hit(at, first, line)
    }
  }
}

pub proof fn winds_one_way(lines: [Line], at: Position) {
  require is_simple_ring(lines) and are_short(lines) and at.scale > 0
  claim if level(lines) > 0 { winding(lines, at) >= 0 } else { winding(lines, at) <= 0 }

  winding_is_kept(lines, at)
  at_level_between_rows(lines, nudged(at, 1))
}

proof fn across_one_line(at: Position, line: Line) {
  require at.scale > 0 and are_short([line])

  spec back = nudged(at, -1)
  spec (u, v) = (seen(at, line.from), seen(at, line.to))
  claim hit(back, line) - crossing(opposite(u), opposite(v))
    == outward(seen(back, line.to)) - outward(seen(back, line.from))
  claim if passes_by(u, v) {
    hit(at, line) - crossing(opposite(u), opposite(v)) == outward(v) - outward(u)
  }

  hit_is_kept(at, line)
  one_ray_or_the_other(seen(back, line.from), seen(back, line.to))
}

proof fn through_the_start(line: Line, part: Int, at: Position) {
  require is_along(line, part, at) and part < at.scale and line.from != line.to

  spec (u, v) = (seen(at, line.from), seen(at, line.to))
  claim crossing(opposite(u), opposite(v)) == 0 and outward(u) != outward(v)
}

// A ring goes round one side or the other of each of its lines.
pub proof fn sides_differ(lines: [Line], index: Int, part: Int, at: Position) {
  require is_simple_ring(lines) and are_short(lines) and 0 <= index < lines.size
  require is_along(lines[index], part, at) and part < at.scale

  spec back = nudged(at, -1)
  claim winding(lines, back) != winding(lines, at)

  spec step = outward(seen(at, lines[index].to)) - outward(seen(at, lines[index].from))
  beside_a_line(lines, index, part, at)
  prove keep_clear(lines, index, next(lines, index))
  through_the_start(lines[index], part, at)
  prove every i, line in lines {
    hit(back, line) - hit(at, line)
      == turned(at, line.to) - turned(at, line.from) + only_at(i, index, step)
  } by {
    across_one_line(at, line)
  }

  cancels_round(
    lines,
    line => hit(back, line),
    line => hit(at, line),
    point => turned(at, point),
    i => only_at(i, index, step),
  )
  sum_of_two(lines.size, i => only_at(i, index, step), index, step, 0, 0)
}

spec fn turned(at: Position, point: Arrow) -> Int {
  outward(seen(nudged(at, -1), point)) - outward(seen(at, point))
}
