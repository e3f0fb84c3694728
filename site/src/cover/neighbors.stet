// What the cover needs to know about a floor. The prover works it out for each of the six.
import ../floor { Floor, Scheme, Tie, chord }
import ../geometry { Point }
import ../motion { Motion }
import ./blocks { last_above, margin }
import ./laying { lay_point, sense }
import ./ray { Arrow }

pub spec fn no_slide() -> Arrow { Arrow { x: 0, y: 0 } }

pub spec fn slide_to(scheme: Scheme, block: Arrow) -> Arrow {
  Arrow { x: block.x * scheme.repeat.x, y: block.y * scheme.repeat.y }
}

// Whether `tie` and then `pair` turn and flip things just as `other` does.
spec fn faces_like(tie: Motion, pair: Motion, other: Motion) -> Bool {
  other.xx == pair.xx * tie.xx + pair.xy * tie.yx
    and other.xy == pair.xx * tie.xy + pair.xy * tie.yy
    and other.yx == pair.yx * tie.xx + pair.yy * tie.yx
    and other.yy == pair.yx * tie.xy + pair.yy * tie.yy
}

// The pair whose first creature is across a side of the second creature of `pair`.
pub spec fn across(scheme: Scheme, tie: Motion, pair: Motion) -> Motion {
  scheme.pairs.first_where(other => faces_like(tie, pair, other)) else pair
}

// How far off that is, from where it's laid in the same block.
spec fn gap(scheme: Scheme, tie: Motion, pair: Motion) -> Arrow {
  spec other = across(scheme, tie, pair)
  Arrow {
    x: pair.xx * tie.dx + pair.xy * tie.dy + pair.dx - other.dx,
    y: pair.yx * tie.dx + pair.yy * tie.dy + pair.dy - other.dy,
  }
}

pub spec fn block_across(scheme: Scheme, tie: Motion, pair: Motion) -> Arrow {
  Arrow {
    x: gap(scheme, tie, pair).x / max(scheme.repeat.x, 1),
    y: gap(scheme, tie, pair).y / max(scheme.repeat.y, 1),
  }
}

pub spec fn has_neighbor(scheme: Scheme, tie: Motion, pair: Motion) -> Bool {
  spec (other, block) = (across(scheme, tie, pair), block_across(scheme, tie, pair))
  faces_like(tie, pair, other)
    and gap(scheme, tie, pair) == slide_to(scheme, block)
    and sense(other) == sense(pair) * sense(tie)
    and block.x.abs() <= margin()
    and block.y.abs() <= margin()
}

pub spec fn neighbors(scheme: Scheme, tie: Motion) -> [Motion] {
  scheme.pairs.map(pair => across(scheme, tie, pair))
}

// Whether a tie leads from each pair to a pair, and to a different one from each.
pub spec fn fits(scheme: Scheme, tie: Motion) -> Bool {
  opaque

  scheme.pairs.all(pair => has_neighbor(scheme, tie, pair))
    and is_permutation(neighbors(scheme, tie), scheme.pairs)
}

spec fn fits_together(scheme: Scheme) -> Bool {
  opaque

  scheme.ties.all(tie => fits(scheme, tie.motion))
}

proof fn floors_fit_together(floor: Floor) {
  claim fits_together(floor.scheme())

  match floor {
    :slide => { prove fits_together(Floor.slide.scheme()) }
    :flip => { prove fits_together(Floor.flip.scheme()) }
    :half_turn => { prove fits_together(Floor.half_turn.scheme()) }
    :tumble => { prove fits_together(Floor.tumble.scheme()) }
    :third_turn => { prove fits_together(Floor.third_turn.scheme()) }
    :quarter_turn => { prove fits_together(Floor.quarter_turn.scheme()) }
  }
}

pub proof fn tie_fits(floor: Floor, tie: Tie) {
  spec scheme = floor.scheme()

  require scheme.ties.has(tie)

  claim fits(scheme, tie.motion)

  floors_fit_together(floor)
}

// In a square of blocks, a side of one tile cancels the edge of the next. That fails only at the
// square's rim, where this says how often a ray along the grid's row `y` gets out.
pub spec fn leak(scheme: Scheme, y: Int, tie: Motion, pair: Motion, point: Point) -> Int {
  spec other = across(scheme, tie, pair)
  sense(other) * block_across(scheme, tie, pair).x
    * last_above(y, lay_point(other, no_slide(), point), scheme.repeat.y)
}

pub spec fn leaks(scheme: Scheme, y: Int, tie: Motion, point: Point) -> Int {
  scheme.pairs.sum(pair => leak(scheme, y, tie, pair, point))
}

pub spec fn tie_leaks(scheme: Scheme, y: Int, tie: Tie) -> Int {
  if tie.edge >= scheme.corners.size { return 0 }
  ends = chord(scheme.corners, tie.edge)
  leaks(scheme, y, tie.motion, ends.to) - leaks(scheme, y, tie.motion, ends.from)
}

pub spec fn exits(scheme: Scheme, y: Int) -> Int {
  opaque

  scheme.ties.sum(tie => tie_leaks(scheme, y, tie))
}

pub proof fn a_ray_gets_out_once(floor: Floor, y: Int) {
  claim exits(floor.scheme(), y) == 1

  match floor {
    :slide => { prove exits(Floor.slide.scheme(), y) == 1 }
    :flip => { prove exits(Floor.flip.scheme(), y) == 1 }
    :half_turn => { prove exits(Floor.half_turn.scheme(), y) == 1 }
    :tumble => { prove exits(Floor.tumble.scheme(), y) == 1 }
    :third_turn => { prove exits(Floor.third_turn.scheme(), y) == 1 }
    :quarter_turn => { prove exits(Floor.quarter_turn.scheme(), y) == 1 }
  }
}
