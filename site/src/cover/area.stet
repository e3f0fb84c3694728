// A ring's area is its winding, added up over the plane. So a ring that never winds one way can't
// have an area of that sign. The sum is taken along the middle of each row of the grid, in steps of
// 1 / (2 * fine), which are small enough that the error can't change its sign.
import ./ray { Arrow, Line, Position, cancels_round, course, cross, hit, is_ring, seen, winding }
import ./sums { sum_is_a_bound, sums_add, sums_are_near }

pub spec fn swept_by(line: Line) -> Int { cross(line.from, line.to) }

spec fn sample(fine: Int, row: Int, column: Int) -> Position {
  Position { x: column, y: fine * (2 * row + 1), scale: 2 * fine }
}

spec fn is_under(point: Arrow, row: Int) -> Int {
  if point.y > row { 1 } else { 0 }
}

// 1 if a line goes down through a row, and -1 if it goes up.
spec fn heading(line: Line, row: Int) -> Int { is_under(line.to, row) - is_under(line.from, row) }

spec fn height(line: Line) -> Int { course(line).y.abs() }

// How many steps to the right a line is in a row, times `course(line).y`.
spec fn offset(line: Line, fine: Int, row: Int) -> Int {
  fine * (2 * line.from.x * course(line).y + (2 * row + 1 - 2 * line.from.y) * course(line).x)
}

// The first column whose ray misses the line.
spec fn reach(line: Line, fine: Int, row: Int) -> Int {
  opaque

  claim heading(line, row) == 0
    or 0 <= result * height(line) - heading(line, row) * offset(line, fine, row) < height(line)

  if heading(line, row) == 0 { return 0 }
  (heading(line, row) * offset(line, fine, row)).ceil_div(height(line))
}

// The hits on a line from `column` and all the samples to the right of it.
spec fn hits_from(line: Line, fine: Int, row: Int, column: Int) -> Int {
  heading(line, row) * max(reach(line, fine, row) - column, 0)
}

proof fn hit_by_reach(line: Line, fine: Int, row: Int, column: Int) {
  require fine > 0

  spec at = sample(fine, row, column)
  claim hits_from(line, fine, row, column) == hits_from(line, fine, row, column + 1) + hit(at, line)

  spec (u, v) = (seen(at, line.from), seen(at, line.to))
  spec left = offset(line, fine, row) - column * course(line).y
  prove (u.y > 0) == (line.from.y > row) and (v.y > 0) == (line.to.y > row)
  prove cross(u, v) == 2 * fine * left
  prove (cross(u, v) > 0) == (left > 0) and (cross(u, v) < 0) == (left < 0)
  if heading(line, row) > 0 {
    prove (left > 0) == (column < reach(line, fine, row))
  } else if heading(line, row) < 0 {
    prove (left < 0) == (column < reach(line, fine, row))
  }
}

// Whether a ring winds nowhere in the direction of `sense`, which is 1 or -1.
pub spec fn never_winds(lines: [Line], sense: Int) -> Bool {
  opaque

  every at: Position {
    if at.scale > 0 { sense * winding(lines, at) <= 0 }
  }
}

proof fn columns_add_up(lines: [Line], sense: Int, fine: Int, row: Int, column: Int, far: Int) {
  require never_winds(lines, sense) and fine > 0 and column <= far
  require every line in lines { reach(line, fine, row) <= far }
  claim sense * lines.sum(line => hits_from(line, fine, row, column)) <= 0
  decreases far - column

  if column < far {
    columns_add_up(lines, sense, fine, row, column + 1, far)
    spec at = sample(fine, row, column)
    prove sense * winding(lines, at) <= 0
    prove every line in lines {
      hits_from(line, fine, row, column) == hits_from(line, fine, row, column + 1) + hit(at, line)
    } by {
      hit_by_reach(line, fine, row, column)
    }

    sums_add(
      lines,
      line => hits_from(line, fine, row, column),
      line => hits_from(line, fine, row, column + 1),
      line => hit(at, line),
    )
  }
}

spec fn strip(line: Line, fine: Int, row: Int) -> Int {
  heading(line, row) * reach(line, fine, row)
}

proof fn one_row(lines: [Line], sense: Int, fine: Int, row: Int) {
  require is_ring(lines) and never_winds(lines, sense) and fine > 0
  claim sense * lines.sum(line => strip(line, fine, row)) <= 0

  spec far = lines.sum(line => reach(line, fine, row).abs())
  columns_add_up(lines, sense, fine, row, -far, far)
  cancels_round(
    lines,
    line => hits_from(line, fine, row, -far),
    line => strip(line, fine, row),
    point => if point.y > row { far } else { 0 },
    _ => 0,
  )
}

// A line's strips in the rows from `top` up to `end`.
spec fn strips(line: Line, fine: Int, top: Int, end: Int) -> Int {
  decreases end - top

  if end <= top {
    0
  } else {
    strips(line, fine, top, end - 1) + strip(line, fine, end - 1)
  }
}

proof fn rows_add_up(lines: [Line], sense: Int, fine: Int, top: Int, end: Int) {
  require is_ring(lines) and never_winds(lines, sense) and fine > 0
  claim sense * lines.sum(line => strips(line, fine, top, end)) <= 0
  decreases end - top

  if end > top {
    rows_add_up(lines, sense, fine, top, end - 1)
    one_row(lines, sense, fine, end - 1)
    sums_add(
      lines,
      line => strips(line, fine, top, end),
      line => strips(line, fine, top, end - 1),
      line => strip(line, fine, end - 1),
    )
  }
}

// The offsets of the rows from a line's start up to `end`, added up.
spec fn offsets(line: Line, fine: Int, end: Int) -> Int {
  spec rows = end - line.from.y
  fine * (2 * line.from.x * course(line).y * rows + course(line).x * rows * rows)
}

proof fn strips_follow_offsets(line: Line, fine: Int, top: Int, end: Int) {
  spec (high, low) = (min(line.from.y, line.to.y), max(line.from.y, line.to.y))
  spec last = max(high, min(end, low))

  require top <= high

  spec error = height(line) * strips(line, fine, top, end)
    - offsets(line, fine, last)
    + offsets(line, fine, high)
  claim error.abs() <= height(line) * (last - high)
  claim height(line) > 0 or strips(line, fine, top, end) == 0

  decreases end - top

  if end > top {
    strips_follow_offsets(line, fine, top, end - 1)
    if high < end <= low {
      prove offsets(line, fine, end) == offsets(line, fine, end - 1) + offset(line, fine, end - 1)
    }
  }
}

// Twice the area between a line and the y axis.
spec fn trapezoid(line: Line) -> Int { (line.from.x + line.to.x) * course(line).y }

proof fn strips_fill_trapezoid(line: Line, fine: Int, far: Int) {
  require line.from.y.abs() + line.to.y.abs() <= far

  spec error = strips(line, fine, -far, far) - fine * trapezoid(line)
  claim -height(line) <= error <= height(line)

  strips_follow_offsets(line, fine, -far, far)
  offsets_make_trapezoid(line, fine)
  divide_by_height(height(line), strips(line, fine, -far, far), fine * trapezoid(line))
}

proof fn offsets_make_trapezoid(line: Line, fine: Int) {
  claim offsets(line, fine, line.from.y) == 0
  claim offsets(line, fine, line.to.y) == course(line).y * (fine * trapezoid(line))
}

proof fn divide_by_height(rows: Int, a: Int, b: Int) {
  claim if rows > 0 and (rows * a - rows * b).abs() <= rows * rows { -rows <= a - b <= rows }
}

pub proof fn area_follows_winding(lines: [Line], sense: Int) {
  require is_ring(lines) and (sense == 1 or sense == -1) and never_winds(lines, sense)
  claim sense * lines.sum(swept_by) <= 0

  spec fine = lines.sum(height) + 1
  spec far = lines.sum(line => line.from.y.abs() + line.to.y.abs())
  sum_is_a_bound(lines, line => line.from.y.abs() + line.to.y.abs())
  rows_add_up(lines, sense, fine, -far, far)

  prove every line in lines {
    -height(line) <= strips(line, fine, -far, far) - fine * trapezoid(line) <= height(line)
  } by {
    strips_fill_trapezoid(line, fine, far)
  }

  sums_are_near(
    lines,
    line => strips(line, fine, -far, far),
    line => fine * trapezoid(line),
    height,
  )
  cancels_round(lines, trapezoid, swept_by, point => point.x * point.y, _ => 0)
}
