// Whether a ray that goes right from a position crosses a line. All of this is for proofs, where
// numbers have no limit. A position that's exactly on a line counts as a hair to the right of it,
// and a far finer hair below, as it does in `outline.contains`.

pub spec data Arrow { x: Int, y: Int }

pub spec fn between(from: Arrow, to: Arrow) -> Arrow {
  Arrow { x: to.x - from.x, y: to.y - from.y }
}

pub spec fn opposite(u: Arrow) -> Arrow { Arrow { x: -u.x, y: -u.y } }
pub spec fn cross(u: Arrow, v: Arrow) -> Int { u.x * v.y - u.y * v.x }

// `m` times `u`, plus `n` times `v`.
pub spec fn mix(m: Int, u: Arrow, n: Int, v: Arrow) -> Arrow {
  Arrow { x: m * u.x + n * v.x, y: m * u.y + n * v.y }
}

// For a line whose ends are at `u` and `v` from the ray's start, this is 1 if it crosses the ray
// going down, and -1 if going up.
pub spec fn crossing(u: Arrow, v: Arrow) -> Int {
  opaque

  if u.y <= 0 < v.y and cross(u, v) > 0 { return 1 }
  if v.y <= 0 < u.y and cross(u, v) < 0 { -1 } else { 0 }
}

pub spec fn below(u: Arrow) -> Int {
  if u.y > 0 { 1 } else { 0 }
}

// Whether `u` is in the half of the plane that's clockwise from `rim`.
pub spec fn is_within(rim: Arrow, u: Arrow) -> Bool { cross(rim, u) > 0 }

// Half of the plane has all of the ray or none of it, so there it only matters where a line ends.
pub proof fn in_half_plane(rim: Arrow, u: Arrow, v: Arrow) {
  require is_within(rim, u) and is_within(rim, v)
  claim crossing(u, v) == if rim.y < 0 { below(v) - below(u) } else { 0 }

  prove cross(rim, u) * v.y + cross(u, v) * rim.y == cross(rim, v) * u.y
}

pub proof fn mix_is_within(rim: Arrow, m: Int, u: Arrow, n: Int, v: Arrow) {
  require is_within(rim, u) and is_within(rim, v) and m >= 0 and n >= 0 and m + n > 0
  claim is_within(rim, mix(m, u, n, v))

  prove cross(rim, mix(m, u, n, v)) == m * cross(rim, u) + n * cross(rim, v)
}

// 1 if a hair to the right is counterclockwise from `u`, and so outside a line that runs that way.
pub spec fn outward(u: Arrow) -> Int {
  if u.y > 0 or (u.y == 0 and u.x < 0) { 1 } else { 0 }
}

// Whether the line from `u` to `v` doesn't go through the ray's start.
pub spec fn passes_by(u: Arrow, v: Arrow) -> Bool { cross(u, v) != 0 or outward(u) == outward(v) }

pub proof fn half_plane_passes_by(rim: Arrow, u: Arrow, v: Arrow) {
  require is_within(rim, u) and is_within(rim, v)
  claim passes_by(u, v)

  prove cross(rim, u) * v.y + cross(u, v) * rim.y == cross(rim, v) * u.y
}

// A line that gets from above to below crosses either the ray or the opposite one.
pub proof fn one_ray_or_the_other(u: Arrow, v: Arrow) {
  require passes_by(u, v)
  claim crossing(u, v) - crossing(opposite(u), opposite(v)) == outward(v) - outward(u)
}

// The point (x / scale, y / scale), which may be between grid points.
pub spec data Position { x: Int, y: Int, scale: Int }

pub spec fn position(point: Arrow) -> Position { Position { x: point.x, y: point.y, scale: 1 } }

pub spec fn seen(at: Position, point: Arrow) -> Arrow {
  Arrow { x: at.scale * point.x - at.x, y: at.scale * point.y - at.y }
}

pub spec data Line { from: Arrow, to: Arrow }

pub spec fn course(line: Line) -> Arrow { between(line.from, line.to) }

pub spec fn hit(at: Position, line: Line) -> Int {
  crossing(seen(at, line.from), seen(at, line.to))
}

// How many times some lines go round a position, clockwise.
pub spec fn winding(lines: [Line], at: Position) -> Int { lines.sum(line => hit(at, line)) }

pub spec fn next(lines: [Line], index: Int) -> Int {
  if index + 1 == lines.size { 0 } else { index + 1 }
}

pub spec fn is_ring(lines: [Line]) -> Bool {
  lines.size >= 3 and every i, line in lines { line.to == lines[next(lines, i)].from }
}

pub spec fn only_at(index: Int, place: Int, amount: Int) -> Int {
  if index == place { amount } else { 0 }
}

// If `f` and `g` differ along each line by the change in `mark`, that cancels round a ring. What's
// left is any `extra`.
pub proof fn cancels_round(
  lines: [Line],
  f: fn(Line) -> Int,
  g: fn(Line) -> Int,
  mark: fn(Arrow) -> Int,
  extra: fn(Int) -> Int,
) {
  require is_ring(lines)
  require every i, line in lines {
    f(line) - g(line) == mark(line.to) - mark(line.from) + extra(i)
  }

  claim lines.sum(f) - lines.sum(g) == range_list(0, lines.size).sum(extra)

  prove every n in 1..=lines.size {
    lines[..n].sum(f) - lines[..n].sum(g)
      == mark(lines[n - 1].to) - mark(lines[0].from) + range_list(0, n).sum(extra)
  }
}

pub proof fn sum_of_two(count: Int, f: fn(Int) -> Int, i: Int, at_i: Int, j: Int, at_j: Int) {
  require count >= 0 and i >= 0 and j >= 0
  require every k in 0..count { f(k) == only_at(k, i, at_i) + only_at(k, j, at_j) }
  claim range_list(0, count).sum(f)
    == (if i < count { at_i } else { 0 }) + (if j < count { at_j } else { 0 })
}
