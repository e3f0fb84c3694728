// The windings of all the tiles round any position add up to 1, if flipped tiles count backward.
// That holds whatever the edges are, since each is gone along once in each direction.
import ../edge { is_carried, joined, lands }
import ../floor { Scheme }
import ../geometry { Point, Segment }
import ../motion { Motion }
import ../theorems { only_corners_count }
import ../tiling { Tiling }
import ./blocks {
  Square, grid_row, hit_in, hits, hits_in_row, hits_reverse, hits_shift, is_near, is_wide, line_in,
  reversed, span,
}
import ./laying { laid, lay, lay_point, sense }
import ./neighbors {
  a_ray_gets_out_once, across, block_across, fits, has_neighbor, leak, leaks, neighbors, no_slide,
  slide_to, tie_fits, tie_leaks,
}
import ./ray { Arrow, hit, winding }
import ./sums { sums_balance }

pub spec fn suits(square: Square, scheme: Scheme) -> Bool {
  is_wide(square) and square.repeat.x == scheme.repeat.x and square.repeat.y == scheme.repeat.y
}

pub proof fn point_is_shared(
  scheme: Scheme,
  tie: Motion,
  pair: Motion,
  point: Point,
  image: Point,
) {
  require has_neighbor(scheme, tie, pair) and lands(tie, point, image)

  spec slide = slide_to(scheme, block_across(scheme, tie, pair))
  claim lay_point(pair, no_slide(), image) == lay_point(across(scheme, tie, pair), slide, point)
}

spec fn pair_hits(square: Square, pair: Motion, segment: Segment) -> Int {
  opaque

  sense(pair) * hits(square, lay(pair, no_slide(), segment))
}

proof fn stays_near(pair: Motion, segment: Segment) {
  claim is_near(lay(pair, no_slide(), segment))
}

proof fn neighbors_cancel(
  scheme: Scheme,
  square: Square,
  tie: Motion,
  pair: Motion,
  segment: Segment,
  image: Segment,
) {
  require suits(square, scheme)
    and has_neighbor(scheme, tie, pair)
    and is_carried(tie, segment, image)

  spec y = grid_row(square.at)
  spec other = across(scheme, tie, pair)
  claim pair_hits(square, other, segment) + pair_hits(square, pair, image)
    == leak(scheme, y, tie, pair, segment.to) - leak(scheme, y, tie, pair, segment.from)

  spec block = block_across(scheme, tie, pair)
  spec line = lay(other, no_slide(), segment)
  spec moved = line_in(square, line, block.x, block.y)
  stays_near(other, segment)
  hits_shift(square, line, block)
  if tie.flips() {
    point_is_shared(scheme, tie, pair, segment.from, image.from)
    point_is_shared(scheme, tie, pair, segment.to, image.to)
    prove lay(pair, no_slide(), image) == moved
  } else {
    point_is_shared(scheme, tie, pair, segment.from, image.to)
    point_is_shared(scheme, tie, pair, segment.to, image.from)
    prove lay(pair, no_slide(), image) == reversed(moved)
    hits_reverse(square, moved)
  }

  prove pair_hits(square, pair, image) == -sense(other) * hits(square, moved)
}

// The hits on every copy of a segment in the square.
spec fn all_hits(scheme: Scheme, square: Square, segment: Segment) -> Int {
  opaque

  scheme.pairs.sum(pair => pair_hits(square, pair, segment))
}

proof fn copies_cancel(
  scheme: Scheme,
  square: Square,
  tie: Motion,
  segment: Segment,
  image: Segment,
) {
  require suits(square, scheme) and is_carried(tie, segment, image)
  require fits(scheme, tie)

  spec y = grid_row(square.at)
  claim all_hits(scheme, square, segment) + all_hits(scheme, square, image)
    == leaks(scheme, y, tie, segment.to) - leaks(scheme, y, tie, segment.from)

  prove every pair in scheme.pairs {
    pair_hits(square, across(scheme, tie, pair), segment) + pair_hits(square, pair, image)
      == leak(scheme, y, tie, pair, segment.to) - leak(scheme, y, tie, pair, segment.from)
  } by {
    neighbors_cancel(scheme, square, tie, pair, segment, image)
  }

  sums_balance(
    scheme.pairs,
    pair => pair_hits(square, across(scheme, tie, pair), segment),
    pair => pair_hits(square, pair, image),
    pair => leak(scheme, y, tie, pair, segment.to),
    pair => leak(scheme, y, tie, pair, segment.from),
  )
  permutation_sum(neighbors(scheme, tie), scheme.pairs, pair => pair_hits(square, pair, segment))
}

proof fn one_hit_is_left(tiling: Tiling, square: Square) {
  spec scheme = tiling.floor.scheme()

  require suits(square, scheme)

  claim joined(tiling.edges).sum(segment => all_hits(scheme, square, segment))
      + joined(tiling.sides).sum(segment => all_hits(scheme, square, segment))
    == 1

  spec y = grid_row(square.at)
  prove every tie in scheme.ties {
    every segment: Segment {
      every image: Segment {
        if is_carried(tie.motion, segment, image) {
          all_hits(scheme, square, segment) + all_hits(scheme, square, image)
            == leaks(scheme, y, tie.motion, segment.to) - leaks(scheme, y, tie.motion, segment.from)
        }
      }
    }
  } by {
    tie_fits(tiling.floor, tie)
    copies_cancel(scheme, square, tie.motion, segment, image)
  }

  only_corners_count(
    tiling,
    segment => all_hits(scheme, square, segment),
    (motion, point) => leaks(scheme, y, motion, point),
    tie => tie_leaks(scheme, y, tie),
  )
  a_ray_gets_out_once(tiling.floor, y)
}

// The same hits again, counted tile by tile.
pub spec fn in_tile(
  square: Square,
  pair: Motion,
  outline: [Segment],
  column: Int,
  row: Int,
) -> Int {
  opaque

  spec slide = Arrow { x: column * square.repeat.x, y: row * square.repeat.y }
  sense(pair) * winding(laid(pair, slide, outline), square.at)
}

pub spec fn in_row(square: Square, pair: Motion, outline: [Segment], row: Int) -> Int {
  opaque

  span(square).sum(column => in_tile(square, pair, outline, column, row))
}

pub spec fn in_square(square: Square, pair: Motion, outline: [Segment]) -> Int {
  opaque

  span(square).sum(row => in_row(square, pair, outline, row))
}

pub spec fn in_all(scheme: Scheme, square: Square, outline: [Segment]) -> Int {
  opaque

  scheme.pairs.sum(pair => in_square(square, pair, outline))
}

spec fn tile_hit(square: Square, pair: Motion, segment: Segment, column: Int, row: Int) -> Int {
  sense(pair) * hit_in(square, lay(pair, no_slide(), segment), column, row)
}

spec fn row_hits(square: Square, pair: Motion, segment: Segment, row: Int) -> Int {
  sense(pair) * hits_in_row(square, lay(pair, no_slide(), segment), row)
}

proof fn tile_by_segments(square: Square, pair: Motion, outline: [Segment], column: Int, row: Int) {
  claim in_tile(square, pair, outline, column, row)
    == outline.sum(segment => tile_hit(square, pair, segment, column, row))

  spec slide = Arrow { x: column * square.repeat.x, y: row * square.repeat.y }

  sum_scaled(
    outline,
    sense(pair),
    segment => hit(square.at, lay(pair, slide, segment)),
    segment => tile_hit(square, pair, segment, column, row),
  )
}

proof fn row_by_segments(square: Square, pair: Motion, outline: [Segment], row: Int) {
  claim in_row(square, pair, outline, row)
    == outline.sum(segment => row_hits(square, pair, segment, row))

  prove every column in span(square) {
    in_tile(square, pair, outline, column, row)
      == outline.sum(segment => tile_hit(square, pair, segment, column, row))
  } by {
    tile_by_segments(square, pair, outline, column, row)
  }

  prove every segment in outline {
    row_hits(square, pair, segment, row)
      == span(square).sum(column => tile_hit(square, pair, segment, column, row))
  } by {
    sum_scaled(
      span(square),
      sense(pair),
      column => hit_in(square, lay(pair, no_slide(), segment), column, row),
      column => tile_hit(square, pair, segment, column, row),
    )
  }

  sum_by_rows_or_columns(
    span(square),
    outline,
    (column, segment) => tile_hit(square, pair, segment, column, row),
    column => in_tile(square, pair, outline, column, row),
    segment => row_hits(square, pair, segment, row),
  )
}

proof fn square_by_segments(square: Square, pair: Motion, outline: [Segment]) {
  claim in_square(square, pair, outline) == outline.sum(segment => pair_hits(square, pair, segment))

  prove every row in span(square) {
    in_row(square, pair, outline, row)
      == outline.sum(segment => row_hits(square, pair, segment, row))
  } by {
    row_by_segments(square, pair, outline, row)
  }

  prove every segment in outline {
    pair_hits(square, pair, segment)
      == span(square).sum(row => row_hits(square, pair, segment, row))
  } by {
    sum_scaled(
      span(square),
      sense(pair),
      row => hits_in_row(square, lay(pair, no_slide(), segment), row),
      row => row_hits(square, pair, segment, row),
    )
  }

  sum_by_rows_or_columns(
    span(square),
    outline,
    (row, segment) => row_hits(square, pair, segment, row),
    row => in_row(square, pair, outline, row),
    segment => pair_hits(square, pair, segment),
  )
}

proof fn all_by_segments(scheme: Scheme, square: Square, outline: [Segment]) {
  claim in_all(scheme, square, outline) == outline.sum(segment => all_hits(scheme, square, segment))

  prove every pair in scheme.pairs {
    in_square(square, pair, outline) == outline.sum(segment => pair_hits(square, pair, segment))
  } by {
    square_by_segments(square, pair, outline)
  }

  sum_by_rows_or_columns(
    scheme.pairs,
    outline,
    (pair, segment) => pair_hits(square, pair, segment),
    pair => in_square(square, pair, outline),
    segment => all_hits(scheme, square, segment),
  )
}

pub proof fn windings_add_up_to_one(tiling: Tiling, square: Square) {
  spec scheme = tiling.floor.scheme()

  require suits(square, scheme)

  claim in_all(scheme, square, joined(tiling.edges)) + in_all(scheme, square, joined(tiling.sides))
    == 1

  one_hit_is_left(tiling, square)

  // Counting by segments or by tiles comes to the same, for each creature.
  all_by_segments(scheme, square, joined(tiling.edges))
  all_by_segments(scheme, square, joined(tiling.sides))
}
