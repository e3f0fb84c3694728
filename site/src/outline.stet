// An outline is a ring of segments. These are the questions that the rules ask about one.
import ./geometry { Point, Segment, doubles_back, side, touch }

// Whether each segment starts where the one before it ends, all the way round.
pub spec fn is_closed(outline: [Segment]) -> Bool {
  outline.size > 0
    and outline[outline.size - 1].to == outline[0].from
    and every i in 1..outline.size { outline[i - 1].to == outline[i].from }
}

// Neighbors may share only their joint, and any other two segments share nothing.
pub spec fn keep_apart(outline: [Segment], earlier: Int, later: Int) -> Bool {
  require 0 <= earlier < later < outline.size

  if later == earlier + 1 {
    not doubles_back(outline[earlier], outline[later])
  } else if earlier == 0 and later == outline.size - 1 {
    not doubles_back(outline[later], outline[earlier])
  } else {
    not touch(outline[earlier], outline[later])
  }
}

spec fn is_simple_up_to(outline: [Segment], end: Int) -> Bool {
  require end <= outline.size

  every later in 0..end {
    every earlier in 0..later { keep_apart(outline, earlier, later) }
  }
}

// Whether the outline never crosses or touches itself.
pub spec fn is_simple(outline: [Segment]) -> Bool { is_simple_up_to(outline, outline.size) }

// Two segments of one outline that run into each other.
pub data Clash { earlier: Segment, later: Segment }

pub fn clashes(outline: [Segment]) -> List<Clash> {
  claim result.is_empty() == is_simple(outline)

  var found = List<Clash>()
  for j, later in outline {
    invariant found.is_empty() == is_simple_up_to(outline, j)

    for i, earlier in outline[..j] {
      invariant found.is_empty()
        == (is_simple_up_to(outline, j) and every k in 0..i { keep_apart(outline, k, j) })

      is_clash = if j == i + 1 {
        earlier.is_retraced_by(later)
      } else if i == 0 and j == outline.size - 1 {
        later.is_retraced_by(earlier)
      } else {
        earlier.meets(later)
      }

      if is_clash { found.push(Clash { earlier, later }) }
    }
  }

  found
}

// Twice the area that a segment sweeps out, as seen from the origin.
pub spec fn sweep(segment: Segment) -> Int {
  segment.from.x * segment.to.y - segment.to.x * segment.from.y
}

// Twice the area inside an outline, which is always a whole number. It's negative if the outline
// runs counterclockwise.
pub fn double_area(outline: [Segment]) -> Int {
  claim result == outline.sum(sweep)

  var total = 0
  for segment in outline {
    total += segment.from.x * segment.to.y - segment.to.x * segment.from.y
  }

  total
}

// 1 if a segment goes down across the ray to the right of a point, and -1 if it goes up across it.
pub spec fn passes(segment: Segment, point: Point) -> Int {
  if segment.from.y <= point.y < segment.to.y and side(segment, point) > 0 { return 1 }
  if segment.to.y <= point.y < segment.from.y and side(segment, point) < 0 { -1 } else { 0 }
}

// Whether an outline winds round a point, which is how SVG fills a path, even one that crosses
// itself. A point that's exactly on an edge belongs to just one of the two tiles that share it.
pub fn contains(outline: [Segment], point: Point) -> Bool {
  claim result == (outline.sum(segment => passes(segment, point)) != 0)

  var winding = 0
  for segment in outline {
    if segment.from.y <= point.y < segment.to.y and segment.side_of(point) > 0 { winding += 1 }
    if segment.to.y <= point.y < segment.from.y and segment.side_of(point) < 0 { winding -= 1 }
  }

  winding != 0
}

pub spec fn follows(edge: [Segment], path: [Point]) -> Bool {
  edge.size == path.size - 1
    and every i, segment in edge { segment.from == path[i] and segment.to == path[i + 1] }
}

// The segments from each point of a path to the next.
pub fn segments(path: [Point]) -> List<Segment> {
  require path.size > 0
  claim follows(result, path)

  List.filled_by(path.size - 1, i => Segment { from: path[i], to: path[i + 1] })
}
