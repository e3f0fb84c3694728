// A seam is one copy of an edge, somewhere on the page. A person can work on any of them, and the
// change is carried back to the edge itself.
import ./floor { Floor }
import ./geometry { Point, Segment }
import ./layout { pairs_over, placed, to_page, unplaced }
import ./line
import ./motion { Motion }
import ./outline { Clash, follows }
import ./tiling { Refusal, Role, Tiling, keeps_edge }
import ./vector { Bounds, Vector }

pub data Seam { pair: Motion, edge: Size, line: List<Vector> }

// The seams that come within `reach` of a position, with the nearest first.
pub fn seams_near(tiling: Tiling, at: Vector, reach: F64) -> List<Seam> {
  var found = List<Seam>()
  for pair in pairs_over(tiling, Bounds.around([at]).grown(reach)) {
    for edge, path in tiling.paths() {
      seam = Seam { pair, edge, line: placed(tiling.floor, pair, path) }
      if line.distance(seam.line, at) <= reach { found.push(seam) }
    }
  }

  found.sorted_by(seam => line.distance(seam.line, at))
}

// The corners at its two ends, which never move.
pub fn Seam.pins(self) -> List<Vector> { [@line[0], @line[@line.size - 1]] }

// The outline that a creature would have had, beside the seam that was redrawn, and the places
// where that runs into itself. There are no such places if it would have been inside out.
pub data Collision { role: Role, outline: List<Vector>, places: List<Vector> }

// The outlines would be sound, but a limb would be longer than a tiling may have.
pub data TooFar {}

// A new path for an edge, which nothing has checked yet. `drawn` is its new stretch, on the seam.
pub data Change { seam: Seam, drawn: List<Vector>, path: List<Point> }

// Keeps the points of `before`, which is the edge's path, up to `last_kept` and from `first_kept`
// on, and puts `middle` between.
pub fn Seam.change(
  self,
  floor: Floor,
  before: [Point],
  last_kept: Size,
  middle: [Vector],
  first_kept: Size,
) -> Change {
  claim result.seam.edge == @edge

  var path = before[..=last_kept] + unplaced(floor, @pair, middle) + before[first_kept..]
  path.dedup()
  Change { seam: self, drawn: middle, path }
}

// Makes all of the changes at once. If an edge has several, the last one counts.
pub fn redraw(tiling: Tiling, changes: [Change]) -> Tiling fails Collision | TooFar {
  claim if succeeds {
    every edge in 0..tiling.edges.size {
      changes.any(change => change.seam.edge == edge) or keeps_edge(tiling, result, edge)
    }
  }

  claim if succeeds {
    every i, change in changes {
      is_replaced(changes, i) or follows(result.edges[change.seam.edge], change.path)
    }
  }

  var paths = tiling.paths()
  for at, change in changes {
    invariant paths.size == tiling.edges.size and every i, edge in tiling.edges {
      changes[..at].any(done => done.seam.edge == i) or follows(edge, paths[i])
    }

    invariant every i in 0..at {
      0 <= changes[i].seam.edge < paths.size
        and (is_replaced(changes, i) or paths[changes[i].seam.edge] == changes[i].path)
    }

    paths[change.seam.edge] = change.path
  }

  tiling.with_paths(paths) catch refusal {
    if refusal is :too_far { fail TooFar {} }
    fail collision(tiling, changes, refusal)
  }
}

spec fn is_replaced(changes: [Change], index: Int) -> Bool {
  require 0 <= index < changes.size

  any later in index + 1..changes.size { changes[later].seam.edge == changes[index].seam.edge }
}

// Each changed seam has the creature beside it. This takes the one where what was drawn crosses.
fn collision(tiling: Tiling, changes: [Change], refusal: Refusal) -> Collision {
  choices = changes.map(change => {
    found = change.seam.collision(tiling, refusal)
    (found.places.map(place => line.distance(change.drawn, place)).min() else 0.0, found)
  })

  choices.min_by(((gap, _)) => gap)?.1 else panic("something was changed")
}

fn Seam.collision(self, tiling: Tiling, refusal: Refusal) -> Collision {
  :collision(role, outline, clashes) = refusal else panic("a seam keeps its corners")
  pair = match role {
    :first => @pair
    :second => tiling.floor.scheme().tie_of(@edge).motion.inverse().then(@pair)
  }

  Collision {
    role,
    outline: placed(tiling.floor, pair, outline.map(segment => segment.from)),
    places: placed(tiling.floor, pair, clashes.map(clash => place_of(clash))),
  }
}

// The grid point that's about where two segments meet.
fn place_of(clash: Clash) -> Point {
  (from, to) = (clash.later.from, clash.later.to)
  (start, end) = (clash.earlier.side_of(from), clash.earlier.side_of(to))
  if start != end {
    return Point(
      from.x + (to.x - from.x) * start / (start - end),
      from.y + (to.y - from.y) * start / (start - end),
    )
  }

  // They're in line, so one of them has an end on the other.
  [from, to].first_where(point => clash.earlier.meets(Segment { from: point, to: point }))
    else clash.earlier.to
}
