import ./design { Design }
import ./gesture { Gesture }
import ./helpers { Somewhere, are_close, path_points, transformed }
import ./layout { ring }
import ./tiling { Role }
import ./tools { Tool }

const details: List<Detail> = [
  Detail { shape: :eye, ink: :black, points: [Point(500, 500), Point(560, 580)] },
  Detail { shape: :line, ink: :gold, points: [Point(0, 500), Point(1000, 500)] },
  Detail { shape: :patch, ink: :rose, points: [Point(0, 0), Point(1000, 0), Point(500, 1000)] },
]

test "a patch goes under a line, and a line under an eye, whichever was drawn first" {
  painted = marks(:slide, details)
  expect painted.map(mark => mark.ink) == [:rose, :gold, :black, :white, :black, :white]
  expect painted[2].path == svg.circle(Vector(500.0, 500.0), 100.0)
}

test "the detail that shows at a point is the one that's found there" {
  expect topmost(:slide, details, Point(500, 500), 20.0) == 0
  expect topmost(:slide, details, Point(350, 510), 20.0) == 1
  expect topmost(:slide, details, Point(500, 200), 20.0) == 2
  expect topmost(:slide, details, Point(900, 900), 20.0) is none
}

test "a patch that's drawn round twice is found wherever it's painted" {
  twice = [(0, 0), (900, 0), (900, 900), (0, 900), (50, 50), (850, 50), (850, 850), (50, 850)].map(
    ((x, y)) => Point(x, y)
  )
  patch = Detail { shape: :patch, ink: :rose, points: each(twice, twice.reversed()) }
  expect topmost(:slide, [patch], Point(450, 450), 20.0) == 0
  expect topmost(:slide, [patch], Point(450, 950), 20.0) is none
}

test "on a slanted floor, an eye is found as far out as it's painted, in every direction" {
  // On the page, this eye is at (0, 0), and its radius is 200.
  eyes = [Detail { shape: :eye, ink: :black, points: [Point(0, 0), Point(-200, 200)] }]
  expect marks(:third_turn, eyes)[0].path == svg.circle(Vector(0.0, 0.0), 200.0)
  expect topmost(:third_turn, eyes, Point(-110, 220), 20.0) == 0
  expect topmost(:third_turn, eyes, Point(125, 125), 20.0) is none
}

const reach = 60.0

fn after_using(tool: Tool, design: Design, stroke: [Vector]) -> Design {
  var gesture = Gesture.begin(tool, :gold, design, stroke[0], reach) else return design
  for at in stroke[1..] { gesture.follow(design, at, reach) }
  gesture.finish(design, reach).0
}

// A lopsided triangle inside a tile. It's measured from that tile's own corners, so it marks the
// same part of the creature in any tile, and its mirror image doesn't.
fn landmarks(design: Design, role: Role, pair: Motion) -> List<Vector> {
  corners = placed(design.tiling.floor, pair, ring(design.tiling, role))
  [(0.7, 0.2, 0.1), (0.2, 0.65, 0.15), (0.35, 0.3, 0.35)].map(
    ((a, b, c)) => corners[0] * a + corners[1] * b + corners[2] * c
  )
}

test "a line or a patch shows where it was drawn, and on that part of every tile of its kind" (
  floor: Floor,
  role: Role,
  is_patch: Bool,
  here: Somewhere,
  there: Somewhere,
) {
  plain = Design.plain(floor)
  tool: Tool = if is_patch { :patch } else { :line }
  design = after_using(tool, plain, landmarks(plain, role, here.on(floor)))
  expect design.tiling == plain.tiling and design.creature(role.partner()).details.is_empty()

  [mark] = marks(floor, design.creature(role).details) else panic("there should be one mark")
  expect mark.is_filled == is_patch and mark.ink == :gold
  for pair in [here.on(floor), there.on(floor)] {
    shown = transformed(svg.transform(floor, pair), path_points(mark.path))
    expect are_close(shown, landmarks(plain, role, pair), 1.5)
  }
}

test "an eye is where it was put and as big as it was dragged, in every tile of its kind" (
  floor: Floor,
  role: Role,
  here: Somewhere,
  there: Somewhere,
) {
  plain = Design.plain(floor)
  middle = landmarks(plain, role, here.on(floor))[2]
  design = after_using(:eye, plain, [middle, middle + Vector(90.0, 120.0)])

  // A circle's path starts at its left, and then gives its radius.
  (start, arc) = marks(floor, design.creature(role).details)[0].path.cut('a')
  radius = (arc else "").cut(',').0.to_float() else panic("an arc has a radius")
  shown = transformed(svg.transform(floor, there.on(floor)), [
    path_points(start)[0] + Vector(radius, 0.0),
  ])
  expect (radius - 150.0).abs() < 2.0
  expect are_close(shown, landmarks(plain, role, there.on(floor))[2..], 1.5)
}

test "a detail can be erased in any tile of its kind, but only where it shows" (
  floor: Floor,
  role: Role,
  which: u8,
  here: Somewhere,
  there: Somewhere,
) {
  (plain, tool) = (Design.plain(floor), [Tool.line, :patch, :eye][Int(which) % 3])
  drawn = landmarks(plain, role, here.on(floor))
  design = after_using(tool, plain, if tool == :eye { drawn[..1] } else { drawn[..] })
  expect design != plain

  [a, b, c] = landmarks(plain, role, there.on(floor)) else panic("there are three")
  inside = (a + b + c) / 3.0
  expect after_using(:erase, design, [if tool == :patch { inside } else { a }]) == plain
  expect after_using(:erase, design, [if tool == :patch { c + (c - inside) } else { inside }])
    == design
  for at in landmarks(plain, role.partner(), there.on(floor)) {
    expect after_using(:erase, design, [at]) == design
  }
}

test "a line or a patch that's begun anywhere on an outline shows in the creature it's drawn in" (
  floor: Floor,
  role: Role,
  is_patch: Bool,
  here: Somewhere,
  side: u8,
  along: u8,
  slip: (i8, i8),
) {
  (plain, pair) = (Design.plain(floor), here.on(floor))
  corners = placed(floor, pair, ring(plain.tiling, role))
  (from, to) = (corners[Int(side) % corners.size], corners[(Int(side) + 1) % corners.size])

  // It begins within the outline's paint, perhaps at a pin, and follows the edge for a while.
  off = Vector(F64(slip.0), F64(slip.1)) / 128.0 * (svg.outline_width / 3.0)
  start = from.toward(to, F64(along) / 256.0)
  inside = landmarks(plain, role, pair)
  stroke = [start + off, start.toward(to, 0.2) + off] + inside
  design = after_using(if is_patch { :patch } else { :line }, plain, stroke)
  expect design.creature(role.partner()).details.is_empty()

  [mark] = marks(floor, design.creature(role).details) else panic("there should be one mark")
  shown = transformed(svg.transform(floor, pair), path_points(mark.path))
  expect inside.all(at => line.distance(shown, at) < 2.0)
}
