import math
import random

import ./crossings { expect_rings_on_crossings }
import ./floor { Floor }
import ./helpers { Dent, Somewhere, covers_once, dented, path_of, stroke }
import ./layout { pairs_over, placed }
import ./line
import ./motion { Motion }
import ./vector { Bounds }

// The first square runs from (0, 0) to (2000, 2000), and its top is edge 0.
fn on_squares(points: [(Int, Int)]) -> Tiling {
  splice(Tiling.plain(:half_turn), stroke(points), 200.0)
}

const beak: List<(Int, Int)> = [(0, 0), (400, 0), (600, -700), (1200, 0), (2000, 0)]

test "a stroke replaces the stretch between its ends, whichever way it's drawn" {
  expect path_of(on_squares([(400, 0), (600, -700), (1200, 0)]), 0) == beak
  expect path_of(on_squares([(1200, 0), (600, -700), (400, 0)]), 0) == beak
}

test "a stroke on a turned copy is turned back" {
  expect path_of(on_squares([(3600, 0), (3400, 700), (2800, 0)]), 0) == beak
}

test "a stroke on a flipped copy is flipped back" {
  tiling = splice(Tiling.plain(:tumble), stroke([(3600, 2000), (3400, 1300), (2800, 2000)]), 200.0)
  expect path_of(tiling, 0) == beak
}

test "ends that stop short are joined to the edge, and ends that overshoot are trimmed" {
  expect path_of(on_squares([(500, -150), (500, -600), (900, -600), (900, 400)]), 0)
    == [(0, 0), (500, 0), (500, -600), (900, -600), (900, 0), (2000, 0)]
}

test "a stroke from near one pin to near the next replaces the whole edge" {
  expect path_of(on_squares([(20, -20), (1000, -1000), (1980, -20)]), 0)
    == [(0, 0), (1000, -1000), (2000, 0)]
}

test "a straight stroke cuts a beak off again" {
  with_beak = on_squares([(400, 0), (600, -700), (1200, 0)])
  after = splice(with_beak, stroke([(200, 0), (1500, 0)]), 200.0)
  expect after.double_area(:first) == 8_000_000
}

test "a stroke has to start and end on one edge" {
  expect on_squares([(500, 0)]) fails Miss.too_short
  expect on_squares([(1000, 1000), (1000, 0)]) fails Miss.starts_off_edge
  expect on_squares([(1000, 0), (1000, 1000)]) fails Miss.ends_off_edge
  expect on_squares([(1000, 0), (1000, 1000), (2000, 1000)]) fails Miss.ends_on_another_edge
}

test "a stroke that runs through a pin redraws the edges on both sides of it" {
  tiling = on_squares([(1000, 0), (1500, -500), (2000, 0), (2300, 700), (2000, 1000)])
  expect path_of(tiling, 0) == [(0, 0), (1000, 0), (1500, -500), (2000, 0)]
  expect path_of(tiling, 1) == [(2000, 0), (2300, 700), (2000, 1000), (2000, 2000)]
}

test "a stroke that misses a pin by a few pixels still goes through it" {
  tiling = on_squares([(1000, 0), (1500, -150), (2060, -60), (2150, 500), (2000, 1000)])
  expect path_of(tiling, 0).has((1500, -150)) and path_of(tiling, 1).has((2150, 500))
}

test "one stroke can go all the way round a creature" {
  tiling = on_squares([
    (0, 0), (1000, -300), (2000, 0), (2300, 1000), (2000, 2000), (1000, 2300), (0, 2000),
    (-300, 1000), (0, 0),
  ])
  expect tiling.double_area(:first) == 8_000_000 + 4 * 2000 * 300
}

test "if the second edge of a stroke collides, the first isn't redrawn either" {
  expect on_squares([
    (1000, 0), (1500, -500), (2000, 0), (-500, 800), (2000, 1000),
  ]) fails Collision { .. }
}

test "a stroke through a pin may take ground that its later part clears, whichever way it's drawn" {
  with_notch = on_squares([(2000, 600), (800, 500), (2000, 900)])

  // The top edge dips across the notch, and then the right edge cuts that notch off.
  drawn = stroke([(600, 0), (1200, 800), (2000, 0), (2200, 600), (2000, 1400)])
  for way in [drawn, drawn.reversed()] {
    after = splice(with_notch, way, 200.0)
    expect path_of(after, 0) == [(0, 0), (600, 0), (1200, 800), (2000, 0)]
    expect path_of(after, 1) == [(2000, 0), (2200, 600), (2000, 1400), (2000, 2000)]
  }
}

test "a tail may curl past its edge's own pin, and stay on that edge" {
  tiling = on_squares([(1000, 0), (1400, -900), (1900, -700), (1950, -60), (1700, -400), (1500, 0)])
  expect path_of(tiling, 0).has((1950, -60)) and path_of(tiling, 0).has((1500, 0))
  expect tiling.edges[1..] == Tiling.plain(:half_turn).edges[1..]
}

test "a refused stroke is shown whole, though it was its first part that collided" {
  found =
    collision_of([(400, 0), (1400, -1000), (600, -1000), (2000, 0), (2300, 700), (2000, 1000)])
  expect found.places.size == 1 and found.outline.has(Vector(2300.0, 700.0))
}

test "a collision is ringed on the part of a stroke that made it" {
  // This goes straight on through the pin, so its two parts are on different pairs.
  found =
    collision_of([(1000, 0), (1500, -300), (2000, 0), (3400, -1000), (2600, -1000), (3600, 0)])
  expect found.places.size == 1 and found.places[0].distance_to(Vector(2933.0, -667.0)) < 2.0
}

test "a stroke over two copies of one edge is taken only if it gives them one shape" {
  // The top edge is turned about the pin at (2000, 0), so (3200, 0) is a copy of (800, 0).
  tiling = on_squares([(800, 0), (1500, 480), (2000, 0), (2500, -500), (3200, 0)])
  expect path_of(tiling, 0) == [(0, 0), (800, 0), (1500, 500), (2000, 0)]
  expect on_squares([
    (1400, 0), (1700, -400), (2000, 0), (2500, -500), (3200, 0),
  ]) fails Miss.undoes_itself
}

test "a stroke may go all the way round from the middle of an edge, and overshoot its start" {
  tiling = on_squares([
    (1000, 0), (1500, -300), (2000, 0), (2300, 1000), (2000, 2000), (1000, 2300), (0, 2000),
    (-300, 1000), (0, 0), (500, -300), (1250, -150),
  ])
  expect path_of(tiling, 0) == [(0, 0), (500, -300), (1250, -150), (1500, -300), (2000, 0)]
}

test "a stroke is refused if its later part would wipe out its first" {
  // On this floor, both halves are on copies of edge 0.
  tiling = dented(:flip, [Dent { edge: 3, segment: 0, across: -84, down: -19 }])
  drawn = stroke([(-2368, -1055), (-2244, -884), (-2954, -1604), (-2904, -314), (-2120, -753)])
  expect splice(tiling, drawn, 100.0) fails Miss.undoes_itself
}

test "a stroke is refused if its first part takes away the place where it ends" {
  expect on_squares([
    (400, 0), (1200, -1200), (2000, 0), (2400, -500), (2800, 0),
  ]) fails Miss.undoes_itself
}

fn collision_of(points: [(Int, Int)]) -> Collision {
  _ = on_squares(points) catch Collision(collision) { return collision }
  panic("the stroke was taken")
}

test "a stroke that loops is refused where it crosses itself" {
  found = collision_of([(400, 0), (1400, -1000), (600, -1000), (1600, 0)])
  expect found.places == stroke([(1000, -600)])
}

test "a stroke that cuts through the partner is refused, and shown on the tile that it cut" {
  found = collision_of([(500, 0), (500, -2400), (900, -2400), (900, 0)])
  expect found.role == :second
  expect found.places.sorted_by(place => place.x) == stroke([(500, -2000), (900, -2000)])
  expect Bounds.around(found.outline) == Bounds.around(stroke([(0, -2400), (2000, 0)]))
}

test "a stroke is refused if it runs into a tied copy of an earlier one" {
  // The left edge comes back as the right side of the partner, where this fin takes up its middle.
  with_fin = on_squares([(0, 800), (-1500, 1000), (0, 1200)])

  spike = stroke([(800, 0), (1000, -1400), (1200, 0)])
  _ = splice(Tiling.plain(:half_turn), spike, 200.0)
  expect splice(with_fin, spike, 200.0) fails Collision { role: :second, .. }
}

// A stroke whose ends are both on one edge can miss in only two ways.
fn is_fair(miss: Miss, tiling: Tiling, drawn: [Vector]) -> Bool {
  if line.length(drawn) < 100.0 { return miss == :too_short }
  miss == :undoes_itself and not pins_passed(tiling, drawn, 100.0).is_empty()
}

test "any stroke is either refused with good reason, or drawn where it was made with the page still covered" (
  floor: Floor,
  dents: List<Dent>,
  which: u8,
  from: u8,
  to: u8,
  wander: List<(i8, i8)>,
) {
  set_time_limit(2m)
  tiling = dented(floor, dents)
  pairs = floor.scheme().pairs
  path = tiling.paths()[Int(which) % tiling.edges.size]
  seam = line.subdivided(placed(floor, pairs[Int(which) / 4 % pairs.size], path), 50.0)
  (start, end) = (seam[Int(from) % seam.size], seam[Int(to) % seam.size])
  middle = wander.map(((x, y)) => start.toward(end, 0.5) + Vector(F64(x), F64(y)) * 10.0)

  drawn = [start] + middle + [end]
  after = splice(tiling, drawn, 100.0) catch refusal {
    match refusal {
      Collision(found) =>
        expect_rings_on_crossings(found.outline + found.outline[..1], found.places)
      Miss(miss) => expect is_fair(miss, tiling, drawn)
      TooFar(_) => panic("these strokes stay near their edges")
    }

    return
  }

  expect covers_once(after, Bounds.around([start, end]).grown(1500.0))
  for point in middle {
    if min(point.distance_to(start), point.distance_to(end)) > 400.0 {
      expect not seams_near(after, point, 40.0).is_empty()
    }
  }
}

// An arch as a shaky hand would draw it, in whole pixels of 10 units. Each end misses the edge by
// up to 14 pixels either way, and the arch leans so far that it may overhang where it starts.
fn shaky_arch(edge: [Vector], edit rng: random.Rng) -> List<Vector> {
  (from, to) = (edge[0].toward(edge[1], 0.3), edge[0].toward(edge[1], 0.7))
  along = (to - from) / from.distance_to(to)
  outward = Vector(along.y, -along.x) * if rng.below(2) == 0 { 1.0 } else { -1.0 }
  (first_miss, last_miss) = ((rng.float() - 0.5) * 280.0, (rng.float() - 0.5) * 280.0)
  lean = (rng.float() - 0.5) * 600.0
  List.filled_by(41, i => {
    share = F64(i) / 40.0
    rise = (share * math.pi).sin()
    height = 330.0 * rise + first_miss * (1.0 - share) + last_miss * share
    at = from.toward(to, share) + outward * height + along * (lean * rise)
    Vector((at.x / 10.0 + rng.float() - 0.5).round(), (at.y / 10.0 + rng.float() - 0.5).round())
      * 10.0
  })
}

test "a shaky hand isn't refused for a crossing that's only made by joining its ends" (
  floor: Floor,
  which: u8,
  seed: u32,
) {
  plain = Tiling.plain(floor)
  edge = placed(floor, Motion {}, plain.paths()[Int(which) % plain.edges.size])
  var rng = random.new(seed)
  for _ in 0..10 {
    expect splice(plain, shaky_arch(edge, edit rng), 200.0) != plain
  }
}

fn arch(from: Vector, to: Vector, height: F64) -> List<Vector> {
  outward = Vector((to - from).y, -(to - from).x) / from.distance_to(to)
  List.filled_by(21, i => {
    share = F64(i) / 20.0
    from.toward(to, share) + outward * (height * (share * math.pi).sin())
  })
}

test "a gentle stroke round any corner is taken, wherever it passes within reach of the pin" (
  floor: Floor,
  here: Somewhere,
  corner: u8,
  heights: (i8, i8),
  miss: u8,
  direction: u8,
) {
  plain = Tiling.plain(floor)
  pins = placed(floor, here.on(floor), floor.scheme().corners)
  [before, pin, after] =
    [0, 1, 2].map(i => pins[(Int(corner) + i) % pins.size]) else panic("there are three")

  angle = F64(direction) / 128.0 * math.pi
  passing = pin + Vector(angle.cos(), angle.sin()) * (F64(miss) / 256.0 * 100.0)
  drawn = arch(before.toward(pin, 0.4), passing, F64(heights.0) * 0.75)
    + arch(passing, pin.toward(after, 0.6), F64(heights.1) * 0.75)

  tiling = splice(plain, drawn, 200.0)
  for point in drawn.filter(point => point.distance_to(pin) > 220.0) {
    expect not seams_near(tiling, point, 15.0).is_empty()
  }
}

test "a stroke from any edge to any other at its pin is either refused or all there" (
  floor: Floor,
  corner: u8,
  edges: (u8, u8),
  heights: (i8, i8),
) {
  (plain, corners) = (Tiling.plain(floor), floor.scheme().corners)
  pin = placed(floor, Motion {}, corners)[Int(corner) % corners.size]
  ends = seams_near(plain, pin, 1.0).flat_map(seam => seam.pins().filter(end => end != pin))
  (first, second) = (Int(edges.0) % ends.size, Int(edges.1) % ends.size)
  if first == second { return }

  drawn = arch(pin.toward(ends[first], 0.6), pin, F64(heights.0) * 2.0)
    + arch(pin, pin.toward(ends[second], 0.6), F64(heights.1) * 2.0)
  tiling = splice(plain, drawn, 100.0) catch refusal {
    match refusal {
      Collision(found) =>
        expect_rings_on_crossings(found.outline + found.outline[..1], found.places)
      Miss(miss) => expect miss == :undoes_itself
      TooFar(_) => panic("these strokes stay near their edges")
    }

    return
  }

  for point in drawn[6..drawn.size - 6] { expect not seams_near(tiling, point, 40.0).is_empty() }
}

test "a collision is shown where the stroke was drawn, on any copy of any edge" (
  floor: Floor,
  which: u8,
  is_outward: Bool,
) {
  (plain, scheme) = (Tiling.plain(floor), floor.scheme())
  pair = scheme.pairs[Int(which) / 4 % scheme.pairs.size].shifted(scheme.repeat.x, -scheme.repeat.y)
  edge = placed(floor, pair, plain.paths()[Int(which) % plain.edges.size])
  along = edge[1] - edge[0]
  tip = edge[0].toward(edge[1], 0.45)
    + Vector(along.y, -along.x) * if is_outward { 1.3 } else { -1.3 }
  spike = [edge[0].toward(edge[1], 0.4), tip, edge[0].toward(edge[1], 0.5)]

  _ = splice(plain, spike, 100.0) catch Collision(found) {
    expect line.distance(found.outline, tip) < 2.0
    expect found.places.size == 2 and found.places.all(place => line.distance(spike, place) < 3.0)
    return
  }

  panic("a spike right through a tile was taken")
}
