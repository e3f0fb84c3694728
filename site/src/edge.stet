// An edge is a chain of segments between two corners. The second creature gets its sides by
// carrying the first one's edges, and this file shows what that does to their areas.
import ./geometry { Point, Segment }
import ./motion { Motion }
import ./outline { sweep }

// Whether the segments run without a break from one point to another.
pub spec fn runs_between(edge: [Segment], from: Point, to: Point) -> Bool {
  edge.size > 0
    and edge[0].from == from
    and edge[edge.size - 1].to == to
    and every i in 1..edge.size { edge[i - 1].to == edge[i].from }
}

// The points along an edge, with both of its corners.
pub fn points(edge: [Segment]) -> List<Point> { [edge[0].from] + edge.map(segment => segment.to) }

pub spec fn lands(motion: Motion, from: Point, to: Point) -> Bool {
  to.x == motion.xx * from.x + motion.xy * from.y + motion.dx
    and to.y == motion.yx * from.x + motion.yy * from.y + motion.dy
}

// Both outlines run clockwise, so the two creatures go opposite ways along an edge that they share,
// unless one of them is flipped.
pub spec fn is_carried(motion: Motion, segment: Segment, image: Segment) -> Bool {
  if motion.flips() {
    lands(motion, segment.from, image.from) and lands(motion, segment.to, image.to)
  } else {
    lands(motion, segment.from, image.to) and lands(motion, segment.to, image.from)
  }
}

// Whether `side` is exactly `edge`, as the creature on its other side has it.
pub spec fn is_tied(motion: Motion, edge: [Segment], side: [Segment]) -> Bool {
  side.size == edge.size and every i, image in side {
    is_carried(motion, edge[if motion.flips() { i } else { edge.size - 1 - i }], image)
  }
}

pub fn carry(motion: Motion, edge: [Segment]) -> List<Segment> {
  claim is_tied(motion, edge, result)

  var side = List<Segment>()
  for i in 0..edge.size {
    if motion.flips() {
      side.push(motion.move_segment(edge[i]))
    } else {
      moved = motion.move_segment(edge[edge.size - 1 - i])
      side.push(Segment { from: moved.to, to: moved.from })
    }
  }

  side
}

pub proof fn has_one_side(motion: Motion, edge: [Segment], side: [Segment], other: [Segment]) {
  require is_tied(motion, edge, side) and is_tied(motion, edge, other)
  claim side == other
}

// The part of a carried segment's sweep that's due to the motion's slide. Along a chain it cancels
// at every joint, so it depends only on the corners.
pub spec fn drift(motion: Motion, point: Point) -> Int {
  opaque

  x = motion.xx * point.x + motion.xy * point.y
  y = motion.yx * point.x + motion.yy * point.y
  if motion.flips() { motion.dx * y - motion.dy * x } else { motion.dy * x - motion.dx * y }
}

pub proof fn segments_cancel(motion: Motion, segment: Segment, image: Segment) {
  require is_carried(motion, segment, image)
  claim sweep(segment) + sweep(image) == drift(motion, segment.to) - drift(motion, segment.from)
}

// However an edge wanders, what it adds to one creature it takes from the other. `measure` is
// what's being added up, such as `sweep`.
pub proof fn sides_cancel(
  motion: Motion,
  edge: [Segment],
  side: [Segment],
  ends: Segment,
  measure: fn(Segment) -> Int,
  mark: fn(Point) -> Int,
) {
  require runs_between(edge, ends.from, ends.to) and is_tied(motion, edge, side)
  require every segment in edge {
    every image in side {
      if is_carried(motion, segment, image) {
        measure(segment) + measure(image) == mark(segment.to) - mark(segment.from)
      }
    }
  }

  claim edge.sum(measure) + side.sum(measure) == mark(ends.to) - mark(ends.from)
  decreases edge.size

  spec last = edge.size - 1
  spec image = if motion.flips() { side[last] } else { side[0] }
  spec rest = if motion.flips() { side[..last] } else { side[1..] }
  prove is_carried(motion, edge[last], image)
  if last > 0 {
    sides_cancel(
      motion,
      edge[..last],
      rest,
      Segment { from: ends.from, to: edge[last].from },
      measure,
      mark,
    )
  }
}

pub spec fn joined(pieces: [List<Segment>]) -> [Segment] { pieces.flat_map(piece => piece) }

// Edges that each start where the one before ends make one longer edge.
pub proof fn pieces_join(pieces: [List<Segment>], stops: [Point]) {
  require pieces.size > 0 and stops.size == pieces.size + 1
  require every i, piece in pieces { runs_between(piece, stops[i], stops[i + 1]) }
  claim runs_between(joined(pieces), stops[0], stops[pieces.size])
  decreases pieces.size

  spec last = pieces.size - 1
  if last > 0 { pieces_join(pieces[..last], stops[..pieces.size]) }
}
