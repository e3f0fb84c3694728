// The tiles cover the plane with no gap or overlap, on every floor and whatever is drawn on it.
//
// The windings of all the tiles round a position add up to 1 (tally.stet), and no tile winds
// backward (laying.stet). So one tile winds round it once, and the others not at all.
import ../edge { joined }
import ../floor { Scheme }
import ../geometry { Point, Segment }
import ../motion { Motion }
import ../outline { contains, is_closed, passes, sweep }
import ../theorems { outlines_are_closed }
import ../tiling { Role, Tiling }
import ./blocks { Square, margin, span }
import ./laying { arrow, is_sound_ring, laid, line_of, never_winds_backward }
import ./neighbors { slide_to }
import ./nudge { vast }
import ./ray { Arrow, Line, Position, hit, position, winding }
import ./tally { in_all, in_row, in_square, in_tile, suits, windings_add_up_to_one }

// One creature of one of the floor's pairs, in any of the pattern's endless rows of blocks.
pub spec data Tile { role: Role, pair: Int, block: Arrow }

pub spec fn is_tile(tiling: Tiling, tile: Tile) -> Bool {
  0 <= tile.pair < tiling.floor.scheme().pairs.size
}

pub spec fn outline_of(tiling: Tiling, role: Role) -> [Segment] {
  joined(if role == :first { tiling.edges } else { tiling.sides })
}

pub spec fn lines_of(tiling: Tiling, tile: Tile) -> [Line] {
  require is_tile(tiling, tile)

  spec scheme = tiling.floor.scheme()
  laid(scheme.pairs[tile.pair], slide_to(scheme, tile.block), outline_of(tiling, tile.role))
}

// This is the rule by which SVG fills a path. A position that's on an outline is in the tile that's
// a hair to the right of it.
pub spec fn covers(tiling: Tiling, tile: Tile, at: Position) -> Bool {
  is_tile(tiling, tile) and winding(lines_of(tiling, tile), at) != 0
}

pub proof fn there_is_no_gap(tiling: Tiling, at: Position) {
  require at.scale > 0
  claim any tile: Tile { covers(tiling, tile, at) }

  spec square = square_around(tiling, at, 0)
  spec scheme = tiling.floor.scheme()
  windings_add_up_to_one(tiling, square)
  spec role: Role = if in_all(scheme, square, outline_of(tiling, :first)) != 0 {
    :first
  } else {
    :second
  }

  spec outline = outline_of(tiling, role)
  prove in_all(scheme, square, outline) != 0
  spec pair = first_nonzero(by_pair(scheme, square, outline))
  spec motion = scheme.pairs[pair]
  prove in_square(square, motion, outline) != 0
  spec row = first_nonzero(by_row(square, motion, outline)) - square.radius
  prove in_row(square, motion, outline, row) != 0
  spec column = first_nonzero(by_column(square, motion, outline, row)) - square.radius
  prove in_tile(square, motion, outline, column, row) != 0
  prove covers(tiling, Tile { role, pair, block: Arrow { x: column, y: row } }, at)
}

pub proof fn there_is_no_overlap(tiling: Tiling, at: Position, one: Tile, other: Tile) {
  require at.scale > 0 and covers(tiling, one, at) and covers(tiling, other, at)
  claim one == other

  spec extra = one.block.x.abs() + one.block.y.abs() + other.block.x.abs() + other.block.y.abs()
  spec square = square_around(tiling, at, extra)
  spec scheme = tiling.floor.scheme()
  windings_add_up_to_one(tiling, square)
  outline_is_sound(tiling, one.role)
  counts(tiling, square, one)
  counts(tiling, square, other)
  if one.role == other.role {
    pairs_count_forward(scheme, square, outline_of(tiling, one.role.partner()))
    both_count(tiling, square, one, other)
  }
}

// The page finds the tile under the pointer by `contains`, which asks just what `covers` does.
pub proof fn the_page_agrees(tiling: Tiling, tile: Tile, outline: [Segment], point: Point) {
  require is_tile(tiling, tile) and identical(outline.map(line_of), lines_of(tiling, tile))

  spec at = position(arrow(point))
  claim contains(outline, point) == covers(tiling, tile, at)

  prove every segment in outline { passes(segment, point) == hit(at, line_of(segment)) }
}

spec fn square_around(tiling: Tiling, at: Position, extra: Int) -> Square {
  spec repeat = tiling.floor.scheme().repeat
  spec radius = vast() + at.x.abs() + at.y.abs() + margin() + extra
  Square { at, repeat: Arrow { x: repeat.x, y: repeat.y }, radius }
}

spec fn first_nonzero(numbers: [Int]) -> Int {
  claim if numbers.sum() != 0 { 0 <= result < numbers.size and numbers[result] != 0 }

  numbers.find_where(number => number != 0) else 0
}

pub proof fn outline_is_sound(tiling: Tiling, role: Role) {
  claim is_sound_ring(outline_of(tiling, role))

  outlines_are_closed(tiling)
  encloses_area(outline_of(tiling, role))
}

proof fn encloses_area(outline: [Segment]) {
  require is_closed(outline) and outline.sum(sweep) > 0
  claim outline.size >= 3
}

// What each tile of a row counts for, and each row of a pair, and each pair.
spec fn by_column(square: Square, pair: Motion, outline: [Segment], row: Int) -> [Int] {
  claim result.sum() == in_row(square, pair, outline, row)

  span(square).map(column => in_tile(square, pair, outline, column, row))
}

spec fn by_row(square: Square, pair: Motion, outline: [Segment]) -> [Int] {
  claim result.sum() == in_square(square, pair, outline)

  span(square).map(row => in_row(square, pair, outline, row))
}

spec fn by_pair(scheme: Scheme, square: Square, outline: [Segment]) -> [Int] {
  claim result.sum() == in_all(scheme, square, outline)

  scheme.pairs.map(pair => in_square(square, pair, outline))
}

spec fn are_counts(numbers: [Int]) -> Bool {
  claim if result { numbers.sum() >= 0 }

  every number in numbers { number >= 0 }
}

proof fn columns_count_forward(square: Square, pair: Motion, outline: [Segment], row: Int) {
  require is_sound_ring(outline) and square.at.scale > 0
  claim are_counts(by_column(square, pair, outline, row))

  prove every column in span(square) { in_tile(square, pair, outline, column, row) >= 0 } by {
    never_winds_backward(
      pair,
      Arrow { x: column * square.repeat.x, y: row * square.repeat.y },
      outline,
      square.at,
    )
  }
}

proof fn rows_count_forward(square: Square, pair: Motion, outline: [Segment]) {
  require is_sound_ring(outline) and square.at.scale > 0
  claim are_counts(by_row(square, pair, outline))

  prove every row in span(square) { in_row(square, pair, outline, row) >= 0 } by {
    columns_count_forward(square, pair, outline, row)
  }
}

proof fn pairs_count_forward(scheme: Scheme, square: Square, outline: [Segment]) {
  require is_sound_ring(outline) and square.at.scale > 0
  claim are_counts(by_pair(scheme, square, outline))

  prove every pair in scheme.pairs { in_square(square, pair, outline) >= 0 } by {
    rows_count_forward(square, pair, outline)
  }
}

proof fn has_both_terms(numbers: [Int], i: Int, j: Int) {
  require 0 <= i < numbers.size and 0 <= j < numbers.size and are_counts(numbers)
  claim numbers.sum() >= numbers[i] + if i == j { 0 } else { numbers[j] }
}

spec fn is_inside(tiling: Tiling, square: Square, tile: Tile) -> Bool {
  suits(square, tiling.floor.scheme())
    and covers(tiling, tile, square.at)
    and tile.block.x.abs() < square.radius
    and tile.block.y.abs() < square.radius
    and is_sound_ring(outline_of(tiling, tile.role))
}

// A tile that covers the position counts in its row, in its pair and in the total.
proof fn counts(tiling: Tiling, square: Square, tile: Tile) {
  require is_inside(tiling, square, tile)

  spec scheme = tiling.floor.scheme()
  spec (pair, outline) = (scheme.pairs[tile.pair], outline_of(tiling, tile.role))
  spec (x, y) = (tile.block.x, tile.block.y)
  claim in_tile(square, pair, outline, x, y) > 0
  claim in_row(square, pair, outline, y) > 0
  claim in_square(square, pair, outline) > 0
  claim in_all(scheme, square, outline) > 0

  never_winds_backward(pair, slide_to(scheme, tile.block), outline, square.at)
  columns_count_forward(square, pair, outline, y)
  rows_count_forward(square, pair, outline)
  pairs_count_forward(scheme, square, outline)
  has_both_terms(by_column(square, pair, outline, y), x + square.radius, x + square.radius)
  has_both_terms(by_row(square, pair, outline), y + square.radius, y + square.radius)
  has_both_terms(by_pair(scheme, square, outline), tile.pair, tile.pair)
}

proof fn both_count(tiling: Tiling, square: Square, one: Tile, other: Tile) {
  require is_inside(tiling, square, one)
    and is_inside(tiling, square, other)
    and one.role == other.role

  spec scheme = tiling.floor.scheme()
  spec (pair, outline) = (scheme.pairs[one.pair], outline_of(tiling, one.role))
  claim one == other or in_all(scheme, square, outline) >= 2

  spec radius = square.radius
  counts(tiling, square, one)
  counts(tiling, square, other)
  columns_count_forward(square, pair, outline, one.block.y)
  rows_count_forward(square, pair, outline)
  pairs_count_forward(scheme, square, outline)
  has_both_terms(
    by_column(square, pair, outline, one.block.y),
    one.block.x + radius,
    other.block.x + radius,
  )
  has_both_terms(by_row(square, pair, outline), one.block.y + radius, other.block.y + radius)
  has_both_terms(by_pair(scheme, square, outline), one.pair, other.pair)
}
