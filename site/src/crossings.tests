// A plain way to see where an outline on the page crosses itself, apart from the rules' own check.
import ./line
import ./vector { Vector }

// A stroke is simplified, and rounded to the grid. This is a third of a pixel at the usual zoom.
const tolerance = 3.0

pub fn pieces(points: [Vector]) -> List<List<Vector>> {
  List.filled_by(points.size - 1, i => points[i..=i + 1].list())
}

pub fn lies_on(points: [Vector], other: [Vector]) -> Bool {
  points.all(point => line.distance(other, point) < tolerance)
}

// How far a point is to one side of the line through a piece.
fn offset(piece: [Vector], point: Vector) -> F64 {
  (along, away) = (piece[1] - piece[0], point - piece[0])
  (along.x * away.y - along.y * away.x) / along.length()
}

fn straddles(piece: [Vector], other: [Vector]) -> Bool {
  (start, end) = (offset(piece, other[0]), offset(piece, other[1]))
  min(start, end) < -tolerance and max(start, end) > tolerance
}

// Whether two pieces of an outline may not meet. Neighbors share a joint, but mustn't fold
// together.
fn are_rivals(all: [List<Vector>], i: Int, j: Int) -> Bool {
  are_neighbors = j == i + 1 or (i == 0 and j == all.size - 1)
  not are_neighbors or lies_on(all[i], all[j]) or lies_on(all[j], all[i])
}

// Each ring is on a crossing, and each crossing has a ring. `outline` ends where it starts.
pub fn expect_rings_on_crossings(outline: [Vector], rings: [Vector]) {
  all = pieces(outline)
  var ringed = Set<(Int, Int)>()
  for ring in rings {
    near = List.filled_by(all.size, i => Int(i)).filter(i => lies_on([ring], all[i]))
    rivals = near.flat_map(j => near.filter(i => i < j and are_rivals(all, i, j)).map(i => (i, j)))
    expect not rivals.is_empty()
    for both in rivals { _ = ringed.add(both) }
  }

  for j, later in all {
    for i, earlier in all[..j] {
      if straddles(earlier, later) and straddles(later, earlier) { expect ringed.has((i, j)) }
    }
  }
}
