// Ways to make tilings, outlines and panels, and to check them, which several tests share.
import random

import ./design { Design }
import ./floor { Floor }
import ./geometry { Point, Segment }
import ./layout { pairs_over, to_grid }
import ./motion { Motion }
import ./outline { segments }
import ./panel { Panel }
import ./tiling { Refusal, Role, Tiling }
import ./vector { Bounds, Vector }

pub fn pick<T: Copy + Owned>(edit rng: random.Rng, choices: [T]) -> T {
  copy choices[rng.below(choices.size)]
}

pub fn sized(width: Int, height: Int, tile_size: Int = 100) -> Panel {
  Panel { width, height, tile_size }
}

// The outline that goes through some points, and back to the first.
pub fn closed(points: [Point]) -> List<Segment> { segments(points.list() + [points[0]]) }

pub fn polygon(corners: [(Int, Int)]) -> List<Segment> {
  closed(corners.map(((x, y)) => Point(x, y)))
}

pub fn with_path(tiling: Tiling, edge: Size, path: [Point]) -> Tiling fails Refusal {
  var paths = tiling.paths()
  paths[edge] = path
  tiling.with_paths(paths)
}

// Puts a new point into an edge, some way off from the middle of one of its segments.
pub data Dent { edge: u8, segment: u8, across: i8, down: i8 }

// The dents that are refused are left out, so what remains is as tangled as the rules allow.
pub fn dented(floor: Floor, dents: [Dent]) -> Tiling {
  var tiling = Tiling.plain(floor)
  for dent in dents {
    edge = Int(dent.edge) % tiling.edges.size
    var path = copy tiling.paths()[edge]
    at = Int(dent.segment) % (path.size - 1)
    x = (path[at].x + path[at + 1].x) / 2 + Int(dent.across) * 20
    y = (path[at].y + path[at + 1].y) / 2 + Int(dent.down) * 20
    path.insert(at + 1, Point(x, y))
    tiling = with_path(tiling, edge, path) catch _ { continue }
  }

  tiling
}

pub fn tiles_over(tiling: Tiling, area: Bounds) -> List<(Role, List<Segment>)> {
  pairs_over(tiling, area).flat_map(pair => {
    Role.all.map(role => (role, tiling.outline(role).map(segment => pair.move_segment(segment))))
  })
}

// Counts crossings of a ray that goes up, where the page's own test sends one to the side. The
// point is a hair to the right of where it's said to be, so the ray never hits a joint.
fn encloses(outline: [Segment], point: Point) -> Bool {
  crossings = outline.count(segment => {
    (left, right) = if segment.from.x < segment.to.x {
      (segment.from, segment.to)
    } else {
      (segment.to, segment.from)
    }

    left.x <= point.x < right.x
      and (point.y - left.y) * (right.x - left.x) > (right.y - left.y) * (point.x - left.x)
  })

  crossings % 2 == 1
}

// Whether each of a spread of points in the area, up to its very edges, is in exactly one tile.
pub fn covers_once(tiling: Tiling, area: Bounds) -> Bool {
  tiles = tiles_over(tiling, area.grown(1.0))
  every row in 0..=6 {
    every column in 0..=6 {
      offset = Vector(area.size().x * F64(column), area.size().y * F64(row)) / 6.0
      tiles.count(((_, outline)) => encloses(outline, to_grid(tiling.floor, area.low + offset)))
        == 1
    }
  }
}

// Any of the pairs within a few blocks of the original.
pub data Somewhere { pair: u8, across: i8, down: i8 }

pub fn Somewhere.on(self, floor: Floor) -> Motion {
  scheme = floor.scheme()
  scheme.pairs[Int(@pair) % scheme.pairs.size].shifted(
    Int(@across) % 4 * scheme.repeat.x,
    Int(@down) % 4 * scheme.repeat.y,
  )
}

fn number(text: Str) -> F64 { text.to_float() else panic("{text} isn't a number") }

// The points of an SVG path that's made of straight lines.
pub fn path_points(path: Str) -> List<Vector> {
  path.replace("M", " ").replace("h0", "").replace("Z", "").words().list().map(word => {
    (x, y) = word.cut(',')
    Vector(number(x), number(y else ""))
  })
}

// Where a browser draws some points, under a `transform` attribute.
pub fn transformed(transform: Str, points: [Vector]) -> List<Vector> {
  m = transform.replace("matrix(", "").replace(")", "").words().list().map(word => number(word))
  points.map(p => Vector(m[0] * p.x + m[2] * p.y + m[4], m[1] * p.x + m[3] * p.y + m[5]))
}

pub fn are_close(a: [Vector], b: [Vector], tolerance: F64) -> Bool {
  a.size == b.size and every i in 0..a.size { a[i].distance_to(b[i]) < tolerance }
}

pub fn stroke(points: [(Int, Int)]) -> List<Vector> {
  points.map(((x, y)) => Vector(F64(x), F64(y)))
}

pub fn path_of(tiling: Tiling, edge: Size) -> List<(Int, Int)> {
  tiling.paths()[edge].map(point => (point.x, point.y))
}

// Plain squares, with a beak on top of the first creature.
pub fn heron() -> Design {
  var design = Design.plain(:half_turn)
  beak = [Point(0, 0), Point(400, 0), Point(600, -700), Point(1200, 0), Point(2000, 0)]
  design.tiling = with_path(design.tiling, 0, beak) catch _ { panic("the beak is sound") }
  design.first.name = "Heron"
  design
}

// The area inside a ring, which is negative if that runs counterclockwise.
pub fn area_of(ring: [Vector]) -> F64 {
  var total = 0.0
  for i, from in ring {
    to = ring[(i + 1) % ring.size]
    total += from.x * to.y - to.x * from.y
  }

  total / 2.0
}

pub fn is_inside(ring: [Vector], at: Vector) -> Bool {
  var crossings = 0
  for i, from in ring {
    to = ring[(i + 1) % ring.size]
    if (from.y > at.y) == (to.y > at.y) { continue }
    if from.toward(to, (at.y - from.y) / (to.y - from.y)).x > at.x { crossings += 1 }
  }

  crossings % 2 == 1
}
