// Counts the ray's hits on the copies of a line, which repeat from block to block of the pattern.
// The count is over a square of blocks that's wide enough to reach far past the ray's start.
import ./nudge { is_modest, vast }
import ./ray { Arrow, Line, Position, hit, in_half_plane, seen }
import ./sums { sums_add }

// The blocks from `-radius` up to `radius` each way, as seen from `at`.
pub spec data Square { at: Position, repeat: Arrow, radius: Int }

// No tie leads to a block that's farther off than this.
pub spec fn margin() -> Int { 100 }

pub spec fn is_wide(square: Square) -> Bool {
  square.at.scale > 0
    and square.repeat.x > 0
    and square.repeat.y > 0
    and square.radius >= vast() + square.at.x.abs() + square.at.y.abs() + margin()
}

pub spec fn span(square: Square) -> [Int] { range_list(-square.radius, square.radius) }

pub spec fn copy_of(square: Square, point: Arrow, column: Int, row: Int) -> Arrow {
  Arrow { x: point.x + column * square.repeat.x, y: point.y + row * square.repeat.y }
}

pub spec fn line_in(square: Square, line: Line, column: Int, row: Int) -> Line {
  Line { from: copy_of(square, line.from, column, row), to: copy_of(square, line.to, column, row) }
}

pub spec fn hit_in(square: Square, line: Line, column: Int, row: Int) -> Int {
  opaque

  hit(square.at, line_in(square, line, column, row))
}

pub spec fn hits_in_row(square: Square, line: Line, row: Int) -> Int {
  opaque

  span(square).sum(column => hit_in(square, line, column, row))
}

pub spec fn hits(square: Square, line: Line) -> Int {
  opaque

  span(square).sum(row => hits_in_row(square, line, row))
}

pub spec fn reversed(line: Line) -> Line { Line { from: line.to, to: line.from } }

proof fn row_reverses(square: Square, line: Line, row: Int) {
  claim hits_in_row(square, reversed(line), row) == -hits_in_row(square, line, row)

  prove every column in span(square) {
    hit_in(square, reversed(line), column, row) == -hit_in(square, line, column, row)
  }
}

pub proof fn hits_reverse(square: Square, line: Line) {
  claim hits(square, reversed(line)) == -hits(square, line)

  prove every row in span(square) {
    hits_in_row(square, reversed(line), row) == -hits_in_row(square, line, row)
  } by {
    row_reverses(square, line, row)
  }
}

// If `f` is 0 near the start of a range and `last` near its end, this is what shifting it adds.
proof fn sum_shifts(
  radius: Int,
  shift: Int,
  f: fn(Int) -> Int,
  shifted: fn(Int) -> Int,
  last: Int,
) {
  require shift.abs() <= margin() <= radius
  require every i in -radius..radius { shifted(i) == f(i + shift) }
  require every i in -radius - margin()..-radius + margin() { f(i) == 0 }
  require every i in radius - margin()..radius + margin() { f(i) == last }
  claim range_list(-radius, radius).sum(shifted)
    == range_list(-radius, radius).sum(f) + shift * last

  prove every end in -radius..=radius {
    range_list(-radius, end).sum(shifted) == range_list(-radius + shift, end + shift).sum(f)
  }

  spec (low, high) = (-radius + shift, radius + shift)
  if shift >= 0 {
    range_list_join(-radius, low, high)
    range_list_join(-radius, radius, high)
    sum_bounds(range_list(radius, high), f, last, last)
  } else {
    sum_bounds(range_list(low, -radius), f, 0, 0)
    sum_bounds(range_list(high, radius), f, last, last)
  }
}

// One coordinate of the copy of `value` in some block, as seen from `at / scale`.
spec fn offset(at: Int, scale: Int, value: Int, block: Int, repeat: Int) -> Int {
  scale * (value + block * repeat) - at
}

proof fn is_far_off(at: Int, scale: Int, value: Int, block: Int, repeat: Int) {
  require scale > 0 and repeat > 0 and value.abs() < vast()
  claim if block >= vast() + at.abs() { offset(at, scale, value, block, repeat) > 0 }
  claim if block <= -vast() - at.abs() { offset(at, scale, value, block, repeat) < 0 }
}

spec fn is_below(square: Square, point: Arrow, row: Int) -> Int {
  if offset(square.at.y, square.at.scale, point.y, row, square.repeat.y) > 0 { 1 } else { 0 }
}

// The hit on a copy that's far to the right.
spec fn drop(square: Square, line: Line, row: Int) -> Int {
  is_below(square, line.to, row) - is_below(square, line.from, row)
}

pub spec fn is_near(line: Line) -> Bool { is_modest(line.from) and is_modest(line.to) }

proof fn far_copies(square: Square, line: Line, column: Int, row: Int) {
  require is_wide(square) and is_near(line)

  spec far = square.radius - margin()
  claim if row.abs() >= far {
    hit_in(square, line, column, row) == 0 and drop(square, line, row) == 0
  }

  claim if column <= -far { hit_in(square, line, column, row) == 0 }
  claim if column >= far { hit_in(square, line, column, row) == drop(square, line, row) }

  spec (at, copied) = (square.at, line_in(square, line, column, row))
  is_far_off(at.x, at.scale, line.from.x, column, square.repeat.x)
  is_far_off(at.x, at.scale, line.to.x, column, square.repeat.x)
  prove hit_in(square, line, column, row) == hit(at, copied)
  if column.abs() >= far {
    in_half_plane(
      Arrow { x: 0, y: if column > 0 { -1 } else { 1 } },
      seen(at, copied.from),
      seen(at, copied.to),
    )
  }
}

spec fn shifted_row(square: Square, line: Line, across: Int, row: Int) -> Int {
  hits_in_row(square, line, row) + across * drop(square, line, row)
}

proof fn row_shifts(square: Square, line: Line, block: Arrow, row: Int) {
  require is_wide(square) and is_near(line) and block.x.abs() <= margin()

  spec moved = line_in(square, line, block.x, block.y)
  claim hits_in_row(square, moved, row) == shifted_row(square, line, block.x, row + block.y)

  spec (radius, there) = (square.radius, row + block.y)

  prove every column in -radius - margin()..-radius + margin() {
    hit_in(square, line, column, there) == 0
  } by {
    far_copies(square, line, column, there)
  }

  prove every column in radius - margin()..radius + margin() {
    hit_in(square, line, column, there) == drop(square, line, there)
  } by {
    far_copies(square, line, column, there)
  }

  sum_shifts(
    radius,
    block.x,
    column => hit_in(square, line, column, there),
    column => hit_in(square, moved, column, row),
    drop(square, line, there),
  )
}

proof fn far_rows(square: Square, line: Line, across: Int, row: Int) {
  require is_wide(square) and is_near(line) and row.abs() >= square.radius - margin()
  claim shifted_row(square, line, across, row) == 0

  prove every column in span(square) { hit_in(square, line, column, row) == 0 }
}

// The last row of blocks in which the copy of a point isn't below the grid's row `y`.
pub spec fn last_above(y: Int, point: Arrow, repeat: Int) -> Int {
  (y - point.y).floor_div(max(repeat, 1))
}

pub spec fn grid_row(at: Position) -> Int { at.y.floor_div(max(at.scale, 1)) }

proof fn is_below_after(square: Square, point: Arrow, row: Int) {
  require is_wide(square)
  claim is_below(square, point, row)
    == if row > last_above(grid_row(square.at), point, square.repeat.y) { 1 } else { 0 }

  exceeds(square.at.y, square.at.scale, point.y + row * square.repeat.y)
}

proof fn exceeds(number: Int, divisor: Int, whole: Int) {
  require divisor > 0
  claim (divisor * whole > number) == (whole > number.floor_div(divisor))
}

proof fn rows_below(square: Square, point: Arrow) {
  require is_wide(square) and is_modest(point)

  spec last = last_above(grid_row(square.at), point, square.repeat.y)
  claim span(square).sum(row => is_below(square, point, row)) == square.radius - 1 - last

  spec radius = square.radius
  prove every row in -radius..=radius {
    is_below(square, point, row) == if row > last { 1 } else { 0 }
  } by {
    is_below_after(square, point, row)
  }

  range_list_join(-radius, last + 1, radius)
  sum_bounds(range_list(-radius, last + 1), row => is_below(square, point, row), 0, 0)
}

// Starting from another copy of a line gives the same count, apart from the copies that the square
// gains or loses at its right side.
pub proof fn hits_shift(square: Square, line: Line, block: Arrow) {
  require is_wide(square)
    and is_near(line)
    and block.x.abs() <= margin()
    and block.y.abs() <= margin()

  spec moved = line_in(square, line, block.x, block.y)
  spec (y, repeat) = (grid_row(square.at), square.repeat.y)
  claim hits(square, moved)
    == hits(square, line)
      + block.x * (last_above(y, line.from, repeat) - last_above(y, line.to, repeat))

  spec radius = square.radius
  prove every row in -radius..radius {
    hits_in_row(square, moved, row) == shifted_row(square, line, block.x, row + block.y)
  } by {
    row_shifts(square, line, block, row)
  }

  prove every row in -radius - margin()..radius + margin() {
    if row.abs() >= radius - margin() { shifted_row(square, line, block.x, row) == 0 }
  } by {
    far_rows(square, line, block.x, row)
  }

  sum_shifts(
    radius,
    block.y,
    row => shifted_row(square, line, block.x, row),
    row => hits_in_row(square, moved, row),
    0,
  )
  sums_add(
    span(square),
    row => shifted_row(square, line, block.x, row),
    row => hits_in_row(square, line, row),
    row => block.x * drop(square, line, row),
  )
  sum_scaled(
    span(square),
    block.x,
    row => drop(square, line, row),
    row => block.x * drop(square, line, row),
  )
  sums_add(
    span(square),
    row => is_below(square, line.to, row),
    row => is_below(square, line.from, row),
    row => drop(square, line, row),
  )

  // A far copy is hit in the rows where just one of its ends is below the ray.
  rows_below(square, line.from)
  rows_below(square, line.to)
}
