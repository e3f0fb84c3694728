// What the cover needs to know about a floor. The prover works it out for each of the six.
import ../floor { Floor, Plan, Tie, chord }
import ../geometry { Point }
import ../motion { Motion }
import ./blocks { last_above, margin }
import ./laying { lay_point, sense }
import ./ray { Arrow }

pub spec fn no_slide() -> Arrow { Arrow { x: 0, y: 0 } }

pub spec fn slide_to(plan: Plan, block: Arrow) -> Arrow {
  Arrow { x: block.x * plan.repeat.x, y: block.y * plan.repeat.y }
}

// Whether `tie` and then `pair` turn and flip things just as `other` does.
spec fn faces_like(tie: Motion, pair: Motion, other: Motion) -> Bool {
  other.xx == pair.xx * tie.xx + pair.xy * tie.yx
    and other.xy == pair.xx * tie.xy + pair.xy * tie.yy
    and other.yx == pair.yx * tie.xx + pair.yy * tie.yx
    and other.yy == pair.yx * tie.xy + pair.yy * tie.yy
}

// The pair whose first creature is across a side of the second creature of `pair`.
pub spec fn across(plan: Plan, tie: Motion, pair: Motion) -> Motion {
  plan.pairs.first_where(other => faces_like(tie, pair, other)) else pair
}

// How far off that is, from where it's laid in the same block.
spec fn gap(plan: Plan, tie: Motion, pair: Motion) -> Arrow {
  spec other = across(plan, tie, pair)
  Arrow {
    x: pair.xx * tie.dx + pair.xy * tie.dy + pair.dx - other.dx,
    y: pair.yx * tie.dx + pair.yy * tie.dy + pair.dy - other.dy,
  }
}

pub spec fn block_across(plan: Plan, tie: Motion, pair: Motion) -> Arrow {
  Arrow {
    x: gap(plan, tie, pair).x / max(plan.repeat.x, 1),
    y: gap(plan, tie, pair).y / max(plan.repeat.y, 1),
  }
}

pub spec fn has_neighbor(plan: Plan, tie: Motion, pair: Motion) -> Bool {
  spec (other, block) = (across(plan, tie, pair), block_across(plan, tie, pair))
  faces_like(tie, pair, other)
    and gap(plan, tie, pair) == slide_to(plan, block)
    and sense(other) == sense(pair) * sense(tie)
    and block.x.abs() <= margin()
    and block.y.abs() <= margin()
}

pub spec fn neighbors(plan: Plan, tie: Motion) -> [Motion] {
  plan.pairs.map(pair => across(plan, tie, pair))
}

// Whether a tie leads from each pair to a pair, and to a different one from each.
pub spec fn fits(plan: Plan, tie: Motion) -> Bool {
  opaque

  plan.pairs.all(pair => has_neighbor(plan, tie, pair))
    and is_permutation(neighbors(plan, tie), plan.pairs)
}

spec fn fits_together(plan: Plan) -> Bool {
  opaque

  plan.ties.all(tie => fits(plan, tie.motion))
}

proof fn floors_fit_together(floor: Floor) {
  claim fits_together(floor.plan())

  match floor {
    :slide => { prove fits_together(Floor.slide.plan()) }
    :flip => { prove fits_together(Floor.flip.plan()) }
    :half_turn => { prove fits_together(Floor.half_turn.plan()) }
    :tumble => { prove fits_together(Floor.tumble.plan()) }
    :third_turn => { prove fits_together(Floor.third_turn.plan()) }
    :quarter_turn => { prove fits_together(Floor.quarter_turn.plan()) }
  }
}

pub proof fn tie_fits(floor: Floor, tie: Tie) {
  spec plan = floor.plan()

  require plan.ties.has(tie)

  claim fits(plan, tie.motion)

  floors_fit_together(floor)
}

// In a square of blocks, a side of one tile cancels the edge of the next. That fails only at the
// square's rim, where this says how often a ray along the grid's row `y` gets out.
pub spec fn leak(plan: Plan, y: Int, tie: Motion, pair: Motion, point: Point) -> Int {
  spec other = across(plan, tie, pair)
  sense(other) * block_across(plan, tie, pair).x
    * last_above(y, lay_point(other, no_slide(), point), plan.repeat.y)
}

pub spec fn leaks(plan: Plan, y: Int, tie: Motion, point: Point) -> Int {
  plan.pairs.sum(pair => leak(plan, y, tie, pair, point))
}

pub spec fn tie_leaks(plan: Plan, y: Int, tie: Tie) -> Int {
  if tie.edge >= plan.corners.size { return 0 }
  ends = chord(plan.corners, tie.edge)
  leaks(plan, y, tie.motion, ends.to) - leaks(plan, y, tie.motion, ends.from)
}

pub spec fn exits(plan: Plan, y: Int) -> Int {
  opaque

  plan.ties.sum(tie => tie_leaks(plan, y, tie))
}

pub proof fn a_ray_gets_out_once(floor: Floor, y: Int) {
  claim exits(floor.plan(), y) == 1

  match floor {
    :slide => { prove exits(Floor.slide.plan(), y) == 1 }
    :flip => { prove exits(Floor.flip.plan(), y) == 1 }
    :half_turn => { prove exits(Floor.half_turn.plan(), y) == 1 }
    :tumble => { prove exits(Floor.tumble.plan(), y) == 1 }
    :third_turn => { prove exits(Floor.third_turn.plan(), y) == 1 }
    :quarter_turn => { prove exits(Floor.quarter_turn.plan(), y) == 1 }
  }
}
