// Lays a tiling out on the page: where its grid points are, and which tiles reach a given area.
import ./edge
import ./floor { Floor }
import ./geometry { Point, Segment }
import ./line
import ./motion { Motion }
import ./outline { contains }
import ./tiling { Role, Tiling }
import ./vector { Bounds, Vector, round_off }

const sine_of_60 = 3.0.sqrt() / 2.0

pub fn to_page(floor: Floor, point: Point) -> Vector {
  (x, y) = (F64(point.x), F64(point.y))
  if floor.scheme().is_slanted { Vector(x + y / 2.0, y * sine_of_60) } else { Vector(x, y) }
}

// The nearest grid point.
pub fn to_grid(floor: Floor, at: Vector) -> Point {
  if not floor.scheme().is_slanted { return Point(round_off(at.x), round_off(at.y)) }
  y = at.y / sine_of_60
  Point(round_off(at.x - y / 2.0), round_off(y))
}

// Where some points are on the page, once `pair` has moved them.
pub fn placed(floor: Floor, pair: Motion, points: [Point]) -> List<Vector> {
  points.map(point => to_page(floor, pair.move(point)))
}

// The points of the original pair that `pair` moves to these positions.
pub fn unplaced(floor: Floor, pair: Motion, positions: [Vector]) -> List<Point> {
  back = pair.inverse()
  positions.map(at => back.move(to_grid(floor, at)))
}

pub fn ring(tiling: Tiling, role: Role) -> List<Point> {
  tiling.outline(role).map(segment => segment.from)
}

// The bounds of a creature of the original pair.
pub fn extent(tiling: Tiling, role: Role) -> Bounds {
  Bounds.around(placed(tiling.floor, Motion {}, ring(tiling, role)))
}

// Each placing of the two creatures that may reach into `area`.
pub fn pairs_over(tiling: Tiling, area: Bounds) -> List<Motion> {
  (floor, scheme) = (tiling.floor, tiling.floor.scheme())
  both = ring(tiling, :first) + ring(tiling, :second)
  var found = List<Motion>()
  for pair in scheme.pairs {
    taken = Bounds.around(placed(floor, pair, both))

    // The pair reaches the area if it's slid by any amount within these bounds.
    slides = Bounds { low: area.low - taken.high, high: area.high - taken.low }.grown(1.0)
    for slide in repeats_within(floor, slides) { found.push(pair.shifted(slide.x, slide.y)) }
  }

  found
}

// The slides within `bounds` that lay the whole pattern on itself.
fn repeats_within(floor: Floor, bounds: Bounds) -> List<Point> {
  repeat = floor.scheme().repeat
  corners = bounds.corners().map(corner => to_grid(floor, corner))
  var found = List<Point>()
  for y in multiples_among(corners.map(corner => corner.y), repeat.y) {
    for x in multiples_among(corners.map(corner => corner.x), repeat.x) {
      if bounds.has(to_page(floor, Point(x, y))) { found.push(Point(x, y)) }
    }
  }

  found
}

fn multiples_among(numbers: [Int], step: Int) -> List<Int> {
  sorted = numbers.sorted()
  (first, last) = (sorted[0].ceil_div(step), sorted[sorted.size - 1].floor_div(step))
  List.filled_by(last - first + 1, i => (first + i) * step)
}

// Each corner of the floor that's within `area`, once.
pub fn pins_over(tiling: Tiling, area: Bounds) -> List<Vector> {
  corners = tiling.floor.scheme().corners
  points =
    Set.of(pairs_over(tiling, area).flat_map(pair => corners.map(corner => pair.move(corner))))
  points.keys().map(point => to_page(tiling.floor, point)).filter(pin => area.has(pin))
}

// One creature, somewhere on the page.
pub data Tile { role: Role, pair: Motion }

pub fn Tile.outline(self, tiling: Tiling) -> List<Segment> {
  tiling.outline(@role).map(segment => @pair.move_segment(segment))
}

pub fn tile_at(tiling: Tiling, at: Vector) -> Tile {
  point = to_grid(tiling.floor, at)
  for pair in pairs_over(tiling, Bounds.around([at]).grown(1.0)) {
    for role in Role.all {
      tile = Tile { role, pair }
      if contains(tile.outline(tiling), point) { return tile }
    }
  }

  panic("the tiles cover the page")
}

// The tiles whose outlines come within `slack` of a position.
pub fn tiles_meeting(tiling: Tiling, at: Vector, slack: F64) -> List<Tile> {
  pairs_over(tiling, Bounds.around([at]).grown(slack))
    .flat_map(pair => Role.all.map(role => Tile { role, pair }))
    .filter(tile => {
      border = placed(tiling.floor, tile.pair, edge.points(tiling.outline(tile.role)))
      line.distance(border, at) <= slack
    })
}
