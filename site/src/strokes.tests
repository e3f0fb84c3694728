// Draws strokes whose meaning is known in advance, on any copy of any edge and through up to three
// pins, and compares what the page makes of them with a plain splice.
import random

import ./crossings { expect_rings_on_crossings, lies_on, pieces }
import ./floor { Floor }
import ./geometry { Point }
import ./helpers { Dent, dented, pick, tiles_over }
import ./layout { pairs_over, pins_over, placed, to_page }
import ./line
import ./motion { Motion }
import ./seam { Collision }
import ./splice { splice }
import ./tiling { Role, Tiling }
import ./vector { Bounds, Vector }

const reach = 40.0

// A point on the segment that starts at `path[index]`.
data Stop { index: Int, at: Point }

// One edge's share of a stroke. `drawn` is on the page, and `path` is what the edge should become.
data Part { edge: Int, drawn: List<Vector>, path: List<Point> }

// One way to set off along an edge.
data Way { pair: Motion, edge: Int, is_forward: Bool }

// The joints of a path and the points a third of the way between them, in order, from pin to pin.
fn stops(path: [Point]) -> List<Stop> {
  thirds = List.filled_by(3 * (path.size - 1), i => {
    (from, to) = (path[i / 3], path[i / 3 + 1])
    at = Point(from.x + (to.x - from.x) * (i % 3) / 3, from.y + (to.y - from.y) * (i % 3) / 3)
    Stop { index: i / 3, at }
  })

  thirds + [Stop { index: path.size - 2, at: path[path.size - 1] }]
}

fn draw_part(tiling: Tiling, way: Way, from_pin: Bool, to_pin: Bool, edit rng: random.Rng) -> Part {
  old_path = tiling.paths()[way.edge]
  path = if way.is_forward { old_path } else { old_path.reversed() }
  choices = stops(path)
  first = if from_pin { 0 } else { rng.below(choices.size - 1) }
  last = if to_pin { choices.size - 1 } else { first + 1 + rng.below(choices.size - first - 1) }
  (start, end) = (choices[first], choices[last])

  (count, spread) = (rng.below(4), pick(edit rng, [200, 600, 2400]))
  var drawn: List<Point> = [start.at]
  for i in 1..=count {
    x = start.at.x + (end.at.x - start.at.x) * i / (count + 1) + rng.below(2 * spread) - spread
    y = start.at.y + (end.at.y - start.at.y) * i / (count + 1) + rng.below(2 * spread) - spread
    drawn.push(Point(x, y))
  }

  drawn.push(end.at)
  var spliced = path[..=start.index] + drawn + path[end.index + 1..]
  spliced.dedup()
  if not way.is_forward { spliced.reverse() }
  Part { edge: way.edge, drawn: placed(tiling.floor, way.pair, drawn), path: spliced }
}

fn ways_from(tiling: Tiling, pin: Vector) -> List<Way> {
  var ways = List<Way>()
  for pair in pairs_over(tiling, Bounds.around([pin])) {
    for edge, path in tiling.paths() {
      seam = placed(tiling.floor, pair, path)
      if seam[0] == pin { ways.push(Way { pair, edge, is_forward: true }) }
      if seam[seam.size - 1] == pin { ways.push(Way { pair, edge, is_forward: false }) }
    }
  }

  ways
}

// No two of the parts are on copies of one edge. splice.tests has those cases.
fn draw_parts(tiling: Tiling, edit rng: random.Rng) -> List<Part> {
  near = Bounds.around([Vector(0.0, 0.0)]).grown(6000.0)
  var pin = pick(edit rng, pins_over(tiling, near)), parts = List<Part>()
  count = 1 + rng.below(tiling.edges.size)
  for i in 0..count {
    ways = ways_from(tiling, pin).filter(way => parts.all(part => part.edge != way.edge))
    if ways.is_empty() { break }
    part = draw_part(tiling, pick(edit rng, ways), i > 0, i + 1 < count, edit rng)
    pin = part.drawn[part.drawn.size - 1]
    parts.push(part)
  }

  parts
}

// Whether there's only one way to read a stroke: it doesn't graze a pin or pass one twice, and
// neither end is near a second stretch of outline. This doesn't ask whether anything crosses.
fn is_unmistakable(tiling: Tiling, parts: [Part], stroke: [Vector]) -> Bool {
  pins = pins_over(tiling, Bounds.around(stroke).grown(reach))
  has_clear_way = pieces(stroke).all(piece => {
    line.length(piece) > 3.0 * reach
      and pins.all(pin => piece.has(pin) or line.distance(piece, pin) > reach)
  })

  has_clear_way
    and stroke[1..stroke.size - 1].count(point => pins.has(point)) == parts.size - 1
    and stroke[1..stroke.size - 1].all(point => stroke.count(other => other == point) == 1)
    and [stroke[0], stroke[stroke.size - 1]].all(end => is_alone(tiling, end))
}

// An end that's a little past an edge is taken to have overshot it, so this looks beyond `reach`.
fn is_alone(tiling: Tiling, end: Vector) -> Bool {
  near = tiles_over(tiling, Bounds.around([end]).grown(2.0 * reach))
    .flat_map(((_, outline)) => outline)
    .map(segment => placed(tiling.floor, Motion {}, [segment.from, segment.to]))
    .filter(piece => line.distance(piece, end) < 2.0 * reach)

  // It's at a joint, or else on one segment, which both creatures have.
  near.all(piece => piece.has(end)) or near.size == 2
}

// A creature's outline if its edges were `paths`, with its first point repeated at the end.
fn outline_of(floor: Floor, paths: [List<Point>], role: Role) -> List<Point> {
  var points = match role {
    :first => paths.flat_map(path => path)
    :second => floor.scheme().ties.flat_map(tie => {
      moved = paths[tie.edge].map(point => tie.motion.move(point))
      if tie.motion.flips() { moved } else { moved.reversed() }
    })
  }

  points.dedup()
  points
}

fn are_alike(a: [Vector], b: [Vector]) -> Bool {
  lies_on(line.subdivided(a, 400.0), b) and lies_on(line.subdivided(b, 400.0), a)
}

fn is_inside_out(outline: [Vector]) -> Bool {
  pieces(outline).sum(piece => piece[0].x * piece[1].y - piece[1].x * piece[0].y) <= 0.0
}

fn expect_deserved(tiling: Tiling, paths: [List<Point>], stroke: [Vector], found: Collision) {
  // What's shown is the finished outline, on one of the tiles.
  (floor, shown) = (tiling.floor, found.outline + [found.outline[0]])
  meant = outline_of(floor, paths, found.role)
  pair = pairs_over(tiling, Bounds.around(shown[..1]))
      .first_where(it => are_alike(placed(floor, it, meant), shown))
    else panic("the outline that's shown isn't the one that was drawn")

  expect_rings_on_crossings(placed(floor, pair, meant), found.places)
  if found.places.is_empty() {
    expect is_inside_out(placed(floor, Motion {}, meant))
  } else {
    expect found.places.any(place => lies_on([place], stroke))
  }
}

type Outcome = unclear | taken(pins: Int) | refused(pins: Int)

// A stroke that misses fails the test, since both of its ends are on an edge.
fn judge(tiling: Tiling, seed: u32) -> Outcome {
  var rng = random.new(seed)
  parts = draw_parts(tiling, edit rng)
  var stroke = parts.flat_map(part => part.drawn), paths = tiling.paths()
  stroke.dedup()
  if stroke.size < 2 or not is_unmistakable(tiling, parts, stroke) { return :unclear }
  if rng.below(2) == 0 { stroke.reverse() }
  for part in parts { paths[part.edge] = part.path }

  after = splice(tiling, stroke, reach) catch Collision(found) {
    expect_deserved(tiling, paths, stroke, found)
    return :refused(parts.size - 1)
  }

  for edge, path in after.paths() {
    if parts.all(part => part.edge != edge) { expect path == paths[edge] }
    expect are_alike(
      placed(tiling.floor, Motion {}, path),
      placed(tiling.floor, Motion {}, paths[edge]),
    )
  }

  :taken(parts.size - 1)
}

type FewDents = List<Dent> where it.size <= 12

test "a stroke is spliced in as it's drawn, or else really crosses where it's ringed" (
  floor: Floor,
  dents: FewDents,
  seed: u32,
) {
  _ = judge(dented(floor, dents), seed)
}

test "those strokes are both taken and refused on each floor, with and without pins" {
  tiling = dented(each(Floor.all), [Dent { edge: 1, segment: 0, across: 20, down: -15 }])
  outcomes = List.filled_by(60, seed => judge(tiling, u32(seed)))
  expect outcomes.count(outcome => outcome == :unclear) < 20
  for pins in 0..3 {
    expect outcomes.has(:taken(pins)) and outcomes.has(:refused(pins))
  }
}
