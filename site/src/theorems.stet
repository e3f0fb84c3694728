// What follows from the claims on Tiling, for every floor and whatever is drawn on it.
import ./edge {
  drift, is_carried, is_tied, joined, lands, pieces_join, runs_between, segments_cancel,
  sides_cancel,
}
import ./floor { Floor, Scheme, Tie, chord, motions_are_rigid }
import ./geometry { Point, Segment }
import ./motion { Motion, keeps_every_length, squared_length }
import ./outline { is_closed, sweep }
import ./tiling { Tiling }

// Whatever area one creature gains, the other loses.
pub proof fn area_is_only_traded(before: Tiling, after: Tiling) {
  require before.floor == after.floor
  claim after.double_area(:first) - before.double_area(:first)
    == before.double_area(:second) - after.double_area(:second)

  pair_area_is_fixed(before)
  pair_area_is_fixed(after)
}

// The two shares that the page shows always make up the whole page.
pub proof fn shares_make_the_page(tiling: Tiling) {
  claim tiling.share(:first) + tiling.share(:second) == 1000
}

// A creature's share never goes down as its area goes up.
pub proof fn more_area_is_no_less_share(before: Tiling, after: Tiling) {
  require before.floor == after.floor
  claim if after.double_area(:first) >= before.double_area(:first) {
    after.share(:first) >= before.share(:first)
  } else {
    after.share(:first) <= before.share(:first)
  }

  pair_area_is_fixed(before)
  pair_area_is_fixed(after)
  spec was = joined(before.edges).sum(sweep)
  spec now = joined(after.edges).sum(sweep)
  spec both = was + joined(before.sides).sum(sweep)
  rounding_keeps_order(was, now, both)
  rounding_keeps_order(now, was, both)
}

proof fn rounding_keeps_order(less: Int, more: Int, both: Int) {
  require less > 0 and more > 0 and both > 0
  claim if less <= more {
    (2000 * less + both) / (2 * both) <= (2000 * more + both) / (2 * both)
  }
}

// A floor only slides, turns and flips. Wherever it carries an edge or lays a pair, any two points
// end up as far apart on the page as they began.
pub proof fn nothing_is_distorted(floor: Floor, motion: Motion, span: Segment, image: Segment) {
  spec scheme = floor.scheme()

  require scheme.pairs.has(motion) or scheme.ties.any(tie => tie.motion == motion)
  require lands(motion, span.from, image.from) and lands(motion, span.to, image.to)

  claim squared_distance(scheme, image.from, image.to)
    == squared_distance(scheme, span.from, span.to)

  motions_are_rigid(floor)
  keeps_every_length(motion, scheme.is_slanted, span.to.x - span.from.x, span.to.y - span.from.y)
}

spec fn squared_distance(scheme: Scheme, from: Point, to: Point) -> Int {
  squared_length(to.x - from.x, to.y - from.y, scheme.is_slanted)
}

// Both outlines go all the way round, without a break.
pub proof fn outlines_are_closed(tiling: Tiling) {
  claim is_closed(joined(tiling.edges)) and is_closed(joined(tiling.sides))

  spec scheme = tiling.floor.scheme()
  prove every i, tie in scheme.ties {
    runs_between(
      tiling.sides[i],
      chord(scheme.partner_corners, i).from,
      chord(scheme.partner_corners, i).to,
    )
  } by {
    side_runs(
      tie.motion,
      tiling.edges[tie.edge],
      tiling.sides[i],
      chord(scheme.corners, tie.edge),
      chord(scheme.partner_corners, i),
    )
  }

  pieces_join(tiling.edges, scheme.corners + [scheme.corners[0]])
  pieces_join(tiling.sides, scheme.partner_corners + [scheme.partner_corners[0]])
}

proof fn side_runs(
  motion: Motion,
  edge: [Segment],
  side: [Segment],
  ends: Segment,
  image: Segment,
) {
  require runs_between(edge, ends.from, ends.to)
  require is_tied(motion, edge, side) and is_carried(motion, ends, image)
  claim runs_between(side, image.from, image.to)
}

// What an edge and its tied side add to the pair's area, which depends only on the floor.
spec fn tie_area(scheme: Scheme, tie: Tie) -> Int {
  if tie.edge >= scheme.corners.size { return 0 }
  ends = chord(scheme.corners, tie.edge)
  drift(tie.motion, ends.to) - drift(tie.motion, ends.from)
}

proof fn pair_area_is_fixed(tiling: Tiling) {
  spec scheme = tiling.floor.scheme()
  claim joined(tiling.edges).sum(sweep) + joined(tiling.sides).sum(sweep)
    == scheme.ties.sum(tie => tie_area(scheme, tie))

  prove every tie in scheme.ties {
    every segment: Segment {
      every image: Segment {
        if is_carried(tie.motion, segment, image) {
          sweep(segment) + sweep(image)
            == drift(tie.motion, segment.to) - drift(tie.motion, segment.from)
        }
      }
    }
  } by {
    segments_cancel(tie.motion, segment, image)
  }

  only_corners_count(tiling, sweep, drift, tie => tie_area(scheme, tie))
}

// If each segment and its copy add up to the change in `mark`, then the total for both outlines
// depends only on the floor.
pub proof fn only_corners_count(
  tiling: Tiling,
  measure: fn(Segment) -> Int,
  mark: fn(Motion, Point) -> Int,
  total: fn(Tie) -> Int,
) {
  spec scheme = tiling.floor.scheme()

  require every tie in scheme.ties {
    every segment: Segment {
      every image: Segment {
        if is_carried(tie.motion, segment, image) {
          measure(segment) + measure(image)
            == mark(tie.motion, segment.to) - mark(tie.motion, segment.from)
        }
      }
    }
  }

  require every tie in scheme.ties {
    total(tie)
      == mark(tie.motion, chord(scheme.corners, tie.edge).to)
        - mark(tie.motion, chord(scheme.corners, tie.edge).from)
  }

  claim joined(tiling.edges).sum(measure) + joined(tiling.sides).sum(measure)
    == scheme.ties.sum(total)

  spec edges = tiling.edges.map(edge => edge.sum(measure))
  spec sides = tiling.sides.map(side => side.sum(measure))
  prove every i, tie in scheme.ties { item(edges, tie.edge) + item(sides, i) == total(tie) } by {
    spec ends = chord(scheme.corners, tie.edge)
    sides_cancel(
      tie.motion,
      tiling.edges[tie.edge],
      tiling.sides[i],
      ends,
      measure,
      point => mark(tie.motion, point),
    )
  }

  sum_of_pieces(tiling.edges, measure)
  sum_of_pieces(tiling.sides, measure)
  pair_up(scheme, edges, sides, scheme.ties.map(total))
}

spec fn item(numbers: [Int], index: Int) -> Int {
  if 0 <= index < numbers.size { numbers[index] } else { 0 }
}

proof fn sum_of_pieces(pieces: [List<Segment>], measure: fn(Segment) -> Int) {
  claim joined(pieces).sum(measure) == pieces.map(piece => piece.sum(measure)).sum()
}

proof fn sum_of_items(numbers: [Int]) {
  claim numbers.sum() == range_list(0, numbers.size).sum(i => item(numbers, i))
}

// Each edge is tied to one side, so adding up by ties counts each of them once.
proof fn pair_up(scheme: Scheme, edges: [Int], sides: [Int], totals: [Int]) {
  require edges.size == scheme.corners.size
    and sides.size == scheme.ties.size
    and totals.size == scheme.ties.size
  require every i, tie in scheme.ties { item(edges, tie.edge) + item(sides, i) == totals[i] }
  claim edges.sum() + sides.sum() == totals.sum()

  spec order = scheme.ties.map(tie => Int(tie.edge))
  sum_of_items(edges)
  permutation_sum(order, range_list(0, scheme.corners.size), i => item(edges, i))
}
