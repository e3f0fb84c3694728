import ./crossings { expect_rings_on_crossings }
import ./floor { Floor }
import ./geometry { Point }
import ./helpers { Dent, covers_once, dented, path_of }
import ./layout { placed }
import ./vector { Bounds }

const squares = Tiling.plain(:half_turn)

fn pulled(from: Vector, to: Vector) -> Tiling {
  grip = grab(squares, from, 100.0) else panic("there's no edge there")
  grip.pull(squares, to)
}

test "a pull makes a smooth bump, and leaves the rest of the edge alone" {
  tiling = pulled(Vector(1000.0, 30.0), Vector(1000.0, -470.0))
  path = path_of(tiling, 0)
  expect path.has((1000, -500))
  expect path.all(((x, y)) => 600 < x < 1400 or y == 0)

  // A bell that's 800 wide and 500 high fills half of its box.
  expect (tiling.double_area(:first) - 8_000_000 - 800 * 500).abs() < 3000
}

test "there's nothing to take hold of in the middle of a tile" {
  expect grab(squares, Vector(1000.0, 1000.0), 100.0) is none
}

test "a pin stays put, even if it's what was grabbed" {
  path = path_of(pulled(Vector(10.0, 0.0), Vector(200.0, -100.0)), 0)
  expect path[0] == (0, 0) and path.has((200, -100))
}

test "an edge can't be pulled through another" {
  expect pulled(Vector(1000.0, 0.0), Vector(1000.0, 2100.0)) fails Collision { role: :first, .. }
}

test "a limb can't be pulled farther than a tiling may reach" {
  var paths = Tiling.plain(:slide).paths()
  paths[1] = [Point(1500, 0), Point(59_990, 700), Point(59_990, 800), Point(0, 1500)]
  paths[2] = [Point(0, 1500), Point(58_490, 800), Point(58_490, 700), Point(-1500, 0)]
  long = Tiling(:slide, paths)
  grip = grab(long, Vector(59_990.0, 750.0), 10.0) else panic("the tip is on an edge")
  expect grip.pull(long, Vector(60_000.0, 750.0)) != long
  expect grip.pull(long, Vector(60_010.0, 750.0)) fails TooFar {}
}

test "any pull is either refused where it crosses, or takes the edge there with the page still covered" (
  floor: Floor,
  dents: List<Dent>,
  which: u8,
  along: u8,
  x: i8,
  y: i8,
) {
  tiling = dented(floor, dents)
  pairs = floor.scheme().pairs
  path = tiling.paths()[Int(which) % tiling.edges.size]
  seam = line.subdivided(placed(floor, pairs[Int(which) / 4 % pairs.size], path), 50.0)
  from = seam[Int(along) % seam.size]
  to = from + Vector(F64(x), F64(y)) * 8.0

  grip = grab(tiling, from, 100.0) else panic("the point is on an edge")
  after = grip.pull(tiling, to) catch Collision(found) {
    expect_rings_on_crossings(found.outline + found.outline[..1], found.places)
    expect line.distance(found.outline + found.outline[..1], to) < 3.0
    return
  }

  expect covers_once(after, Bounds.around([from]).grown(1500.0))
  expect not seams_near(after, to, 3.0).is_empty()
}
