import random

import ./design { Design }
import ./gesture { Gesture }
import ./helpers { Dent, Somewhere, are_close, dented, heron, is_inside, path_points, transformed }
import ./layout { ring, tiles_meeting }
import ./tiling { Role }
import ./tools { Tool }
import ./vector { Bounds }

const details: List<Detail> = [
  Detail { shape: :eye, ink: :black, points: [Point(500, 500), Point(560, 580)] },
  Detail { shape: :line, ink: :gold, points: [Point(0, 500), Point(1000, 500)] },
  Detail { shape: :patch, ink: :rose, points: [Point(0, 0), Point(1000, 0), Point(500, 1000)] },
]

test "a patch goes under a line, and a line under an eye, whichever was drawn first" {
  painted = marks(:slide, details)
  expect painted.map(mark => mark.ink) == [:rose, :gold, :black, :white, :black, :white]
  expect painted[2].path == svg.circle(Vector(500.0, 500.0), 100.0)
}

test "the detail that shows at a point is the one that's found there" {
  expect topmost(:slide, details, Point(500, 500), 20.0) == 0
  expect topmost(:slide, details, Point(350, 510), 20.0) == 1
  expect topmost(:slide, details, Point(500, 200), 20.0) == 2
  expect topmost(:slide, details, Point(900, 900), 20.0) is none
}

test "a patch that's drawn round twice is found wherever it's painted" {
  twice = [(0, 0), (900, 0), (900, 900), (0, 900), (50, 50), (850, 50), (850, 850), (50, 850)].map(
    ((x, y)) => Point(x, y)
  )
  patch = Detail { shape: :patch, ink: :rose, points: each(twice, twice.reversed()) }
  expect topmost(:slide, [patch], Point(450, 450), 20.0) == 0
  expect topmost(:slide, [patch], Point(450, 950), 20.0) is none
}

test "on a slanted floor, an eye is found as far out as it's painted, in every direction" {
  // On the page, this eye is at (0, 0), and its radius is 200.
  eyes = [Detail { shape: :eye, ink: :black, points: [Point(0, 0), Point(-200, 200)] }]
  expect marks(:third_turn, eyes)[0].path == svg.circle(Vector(0.0, 0.0), 200.0)
  expect topmost(:third_turn, eyes, Point(-110, 220), 20.0) == 0
  expect topmost(:third_turn, eyes, Point(125, 125), 20.0) is none
}

const reach = 60.0

fn after_using(tool: Tool, design: Design, stroke: [Vector]) -> Design {
  var gesture = Gesture.begin(tool, :gold, design, stroke[0], reach) else return design
  for at in stroke[1..] { gesture.follow(design, at, reach) }
  gesture.finish(design, reach).0
}

// A lopsided triangle inside a tile. It's measured from that tile's own corners, so it marks the
// same part of the creature in any tile, and its mirror image doesn't.
fn landmarks(design: Design, role: Role, pair: Motion) -> List<Vector> {
  corners = placed(design.tiling.floor, pair, ring(design.tiling, role))
  [(0.7, 0.2, 0.1), (0.2, 0.65, 0.15), (0.35, 0.3, 0.35)].map(
    ((a, b, c)) => corners[0] * a + corners[1] * b + corners[2] * c
  )
}

test "a line or a patch shows where it was drawn, and on that part of every tile of its kind" (
  floor: Floor,
  role: Role,
  is_patch: Bool,
  here: Somewhere,
  there: Somewhere,
) {
  plain = Design.plain(floor)
  tool: Tool = if is_patch { :patch } else { :line }
  design = after_using(tool, plain, landmarks(plain, role, here.on(floor)))
  expect design.tiling == plain.tiling and design.creature(role.partner()).details.is_empty()

  [mark] = marks(floor, design.creature(role).details) else panic("there should be one mark")
  expect mark.is_filled == is_patch and mark.ink == :gold
  for pair in [here.on(floor), there.on(floor)] {
    shown = transformed(svg.transform(floor, pair), path_points(mark.path))
    expect are_close(shown, landmarks(plain, role, pair), 1.5)
  }
}

test "an eye is where it was put and as big as it was dragged, in every tile of its kind" (
  floor: Floor,
  role: Role,
  here: Somewhere,
  there: Somewhere,
) {
  plain = Design.plain(floor)
  middle = landmarks(plain, role, here.on(floor))[2]
  design = after_using(:eye, plain, [middle, middle + Vector(90.0, 120.0)])

  // A circle's path starts at its left, and then gives its radius.
  (start, arc) = marks(floor, design.creature(role).details)[0].path.cut('a')
  radius = (arc else "").cut(',').0.to_float() else panic("an arc has a radius")
  shown = transformed(svg.transform(floor, there.on(floor)), [
    path_points(start)[0] + Vector(radius, 0.0),
  ])
  expect (radius - 150.0).abs() < 2.0
  expect are_close(shown, landmarks(plain, role, there.on(floor))[2..], 1.5)
}

test "a detail can be erased in any tile of its kind, but only where it shows" (
  floor: Floor,
  role: Role,
  which: u8,
  here: Somewhere,
  there: Somewhere,
) {
  (plain, tool) = (Design.plain(floor), [Tool.line, :patch, :eye][Int(which) % 3])
  drawn = landmarks(plain, role, here.on(floor))
  design = after_using(tool, plain, if tool == :eye { drawn[..1] } else { drawn[..] })
  expect design != plain

  [a, b, c] = landmarks(plain, role, there.on(floor)) else panic("there are three")
  inside = (a + b + c) / 3.0
  expect after_using(:erase, design, [if tool == :patch { inside } else { a }]) == plain
  expect after_using(:erase, design, [if tool == :patch { c + (c - inside) } else { inside }])
    == design
  for at in landmarks(plain, role.partner(), there.on(floor)) {
    expect after_using(:erase, design, [at]) == design
  }
}

test "a line or a patch that's begun anywhere on an outline shows in the creature it's drawn in" (
  floor: Floor,
  role: Role,
  is_patch: Bool,
  here: Somewhere,
  side: u8,
  along: u8,
  slip: (i8, i8),
) {
  (plain, pair) = (Design.plain(floor), here.on(floor))
  corners = placed(floor, pair, ring(plain.tiling, role))
  (from, to) = (corners[Int(side) % corners.size], corners[(Int(side) + 1) % corners.size])

  // It begins within the outline's paint, perhaps at a pin, and follows the edge for a while.
  off = Vector(F64(slip.0), F64(slip.1)) / 128.0 * (svg.outline_width / 3.0)
  start = from.toward(to, F64(along) / 256.0)
  inside = landmarks(plain, role, pair)
  stroke = [start + off, start.toward(to, 0.2) + off] + inside
  design = after_using(if is_patch { :patch } else { :line }, plain, stroke)
  expect design.creature(role.partner()).details.is_empty()

  [mark] = marks(floor, design.creature(role).details) else panic("there should be one mark")
  shown = transformed(svg.transform(floor, pair), path_points(mark.path))
  expect inside.all(at => line.distance(shown, at) < 2.0)
}

// Whether SVG fills a point of a path, which it does if the path turns round it at all.
fn is_filled(path: [Vector], at: Vector) -> Bool {
  var angle = 0.0
  for i, corner in path {
    (from, to) = (corner - at, path[(i + 1) % path.size] - at)
    angle += (from.x * to.y - from.y * to.x).atan2(from.dot(to))
  }

  angle.abs() > 3.0
}

// Points that are spread evenly over what a path fills.
fn filled_points(edit rng: random.Rng, path: [Vector]) -> List<Vector> {
  box = Bounds.around(path)
  spread = List.filled_by(80 * 80, i => {
    (across, down) = ((F64(i % 80) + rng.float()) / 80.0, (F64(i / 80) + rng.float()) / 80.0)
    box.low + Vector(box.size().x * across, box.size().y * down)
  })

  spread.filter(at => is_filled(path, at))
}

test "a patch that's begun on an outline goes to the tile there that has the most of what it fills" (
  floor: Floor,
  dents: [Dent; 8],
  here: Somewhere,
  seed: u32,
) {
  var rng = random.new(seed)
  before = Design { ..Design.plain(floor), tiling: dented(floor, dents) }
  border = placed(floor, here.on(floor), ring(before.tiling, :first))

  // It may begin at a pin, and may cross itself or go round twice. Its corners are too far apart
  // to be smoothed.
  side = rng.below(border.size)
  start = border[side].toward(border[(side + 1) % border.size], F64(rng.below(3)) / 3.0)
  var stroke: List<Vector> = [start]
  for _ in 0..2 + rng.below(6) {
    at = start + Vector(rng.float() - 0.5, rng.float() - 0.5) * 2500.0
    if stroke.all(other => other.distance_to(at) > reach) { stroke.push(at) }
  }

  if rng.below(4) == 0 { stroke = stroke + stroke }
  filled = filled_points(edit rng, stroke)

  // Counting points is too rough for a sliver, which has a test of its own.
  if filled.size < 500 { return }

  design = after_using(:patch, before, stroke)
  var counts = List<Int>(), chosen: Int? = none
  for tile in tiles_meeting(before.tiling, start, 2.0) {
    outline = placed(floor, tile.pair, ring(before.tiling, tile.role))
    count = filled.count(at => is_inside(outline, at))
    counts.push(count)
    if design.creature(tile.role).details is [patch] {
      shown = placed(floor, tile.pair, patch.points + [patch.points[0]])
      if stroke.all(at => line.distance(shown, at) < 3.0) { chosen = count }
    }
  }

  // Another outline may pass near enough to the start to count as being there too.
  if tiles_meeting(before.tiling, start, reach).size > counts.size { return }
  expect chosen is some(count) and counts.all(other => other - count <= filled.size / 20)
}

test "a sliver of a patch is weighed truly, at any slant, against a lump in the other creature" (
  degrees: u8,
  is_sliver_larger: Bool,
) {
  // The sliver is 1,000 long and 10 wide, in the square above the first one. The lump is 200 wide.
  angle = (5.0 + F64(degrees % 171)).to_radians()
  (start, slant) = (Vector(1000.0, 0.0), Vector(angle.cos(), -angle.sin()))
  (foot, tip) = (start + Vector(10.0 / angle.sin(), 0.0), slant * 1000.0)
  depth = if is_sliver_larger { 40.0 } else { 62.0 }
  lump = [Vector(1200.0, 0.0), Vector(1200.0, depth), Vector(1000.0, depth)]
  design =
    after_using(:patch, Design.plain(:half_turn), [start, start + tip, foot + tip, foot] + lump)
  expect design.creature(if is_sliver_larger { :second } else { :first }).details.size == 1
}

test "a beak that's traced with a wobble of up to 3 pixels is filled" (
  seed: u32,
  is_backward: Bool,
) {
  // A pixel is 10 units here, and so the reach is 200.
  var rng = random.new(seed)
  corners = [Vector(400.0, 0.0), Vector(600.0, -700.0), Vector(1200.0, 0.0)]
  path = if is_backward { [corners[0], corners[2], corners[1]] } else { corners }
  var gesture = Gesture.begin(:patch, :gold, heron(), corners[0], 200.0) else panic("it can begin")
  for at in line.subdivided(path, 50.0)[1..] {
    gesture.follow(heron(), at + Vector(rng.float() - 0.5, rng.float() - 0.5) * 60.0, 200.0)
  }

  design = gesture.finish(heron(), 200.0).0
  expect design.first.details.size == 1 and design.second.details.is_empty()
}
