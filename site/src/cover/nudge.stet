// Ties are broken by moving a position by a hair. This makes the hair real, which takes a position
// off every line, and off the row of every joint.
import ./ray {
  Arrow, Line, Position, course, cross, crossing, hit, opposite, passes_by, seen, winding,
}

// Far more than any two points of a design are apart, since their coordinates have 64 bits.
pub spec fn vast() -> Int { 1 << 70 }

pub spec fn is_modest(u: Arrow) -> Bool { -vast() < u.x < vast() and -vast() < u.y < vast() }

pub spec fn are_short(lines: [Line]) -> Bool {
  every line in lines { is_modest(course(line)) }
}

// A hair to the right and a finer hair down, or if `way` is -1, to the left and up.
pub spec fn nudged(at: Position, way: Int) -> Position {
  spec zoom = vast() * vast()
  Position { x: zoom * at.x + way * vast(), y: zoom * at.y + way, scale: zoom * at.scale }
}

spec fn nudged_view(u: Arrow) -> Arrow {
  Arrow { x: vast() * vast() * u.x - vast(), y: vast() * vast() * u.y - 1 }
}

proof fn side_is_kept(u: Arrow, v: Arrow, along: Arrow, scale: Int) {
  require scale > 0 and v.x == u.x + scale * along.x and v.y == u.y + scale * along.y
  claim (cross(u, v) > 0) == (cross(u, along) > 0) and (cross(u, v) < 0) == (cross(u, along) < 0)
  claim (v.y > u.y) == (along.y > 0) and (v.y < u.y) == (along.y < 0)
}

proof fn view_is_kept(u: Arrow, v: Arrow, along: Arrow, scale: Int) {
  require scale > 0 and v.x == u.x + scale * along.x and v.y == u.y + scale * along.y
  require is_modest(along)
  claim crossing(nudged_view(u), nudged_view(v)) == crossing(u, v)
  claim passes_by(opposite(nudged_view(u)), opposite(nudged_view(v)))

  side_is_kept(u, v, along, scale)
  side_is_kept(nudged_view(u), nudged_view(v), along, vast() * vast() * scale)
  prove cross(nudged_view(u), along)
    == vast() * vast() * cross(u, along) - vast() * along.y + along.x
}

pub proof fn hit_is_kept(at: Position, line: Line) {
  require at.scale > 0 and is_modest(course(line))

  spec (u, v) = (seen(at, line.from), seen(at, line.to))
  spec (back_u, back_v) = (seen(nudged(at, -1), line.from), seen(nudged(at, -1), line.to))
  claim hit(nudged(at, 1), line) == hit(at, line)
  claim seen(nudged(at, 1), line.from).y != 0 and seen(nudged(at, 1), line.to).y != 0

  // A hair the other way, the opposite ray is the one that's kept.
  claim crossing(opposite(back_u), opposite(back_v)) == crossing(opposite(u), opposite(v))
  claim passes_by(back_u, back_v)

  view_is_kept(u, v, course(line), at.scale)
  prove seen(nudged(at, 1), line.from) == nudged_view(u)
    and seen(nudged(at, 1), line.to) == nudged_view(v)
  view_is_kept(opposite(u), opposite(v), opposite(course(line)), at.scale)
}

pub spec fn is_between_rows(lines: [Line], at: Position) -> Bool {
  every line in lines { seen(at, line.from).y != 0 and seen(at, line.to).y != 0 }
}

pub proof fn winding_is_kept(lines: [Line], at: Position) {
  require at.scale > 0 and are_short(lines)

  spec moved = nudged(at, 1)
  claim winding(lines, moved) == winding(lines, at)
  claim is_between_rows(lines, moved)

  prove every line in lines {
    hit(moved, line) == hit(at, line)
      and seen(moved, line.from).y != 0
      and seen(moved, line.to).y != 0
  } by {
    hit_is_kept(at, line)
  }
}
