import random

import ./cutting { Cutout, in_millimeters }
import ./examples
import ./floor { Floor }
import ./helpers { Dent, area_of, dented, heron, is_inside, sized, with_path }
import ./layout { placed, tile_at }
import ./line
import ./vector { Vector }

fn cut(tiling: Tiling, panel: Panel) -> List<Cutout> {
  cutting = cut_up(tiling, panel) else panic("there are too many pieces")
  cutting.pieces.map(piece => copy cutting.cutout_of(piece))
}

// Each creature's numbers of pieces, whole pieces and mirrored pieces.
fn counts(pieces: [Cutout]) -> List<(Int, Int, Int)> {
  Role.all.map(role => {
    own = pieces.filter(piece => piece.role == role)
    (Int(own.size), Int(own.count(it => it.is_whole)), Int(own.count(it => it.is_mirrored())))
  })
}

fn total_area(pieces: [Cutout]) -> Text { pieces.sum(piece => piece.area).to_fixed(3) }

fn small_areas(pieces: [Cutout]) -> List<Text> {
  pieces.filter(piece => piece.is_small()).map(piece => piece.area.to_fixed(1))
}

const squares = Tiling.plain(:half_turn)

test "plain squares are whole or trimmed, and one that touches the border gives no piece" {
  fitted = cut(squares, sized(400, 200))
  expect counts(fitted) == [(4, 4, 0), (4, 4, 0)]
  expect fitted.all(piece => piece.size == Point(100_000, 100_000) and piece.outline.size == 4)

  shifted = cut(squares, Panel { ..sized(400, 200), shift_right: 50 })
  expect shifted.size == 10 and shifted.count(piece => piece.is_whole) == 6

  larger = cut(squares, sized(450, 250))
  expect counts(larger) == [(12, 4, 0), (12, 4, 0)] and total_area(larger) == "112500.000"
  for corner in [0, 5, 18, 23] { expect larger[corner].size == Point(25_000, 25_000) }
}

test "a beak changes the areas, and not the distance between the pins" {
  pieces = cut(heron().tiling, sized(400, 200))
  expect counts(pieces) == [(4, 4, 0), (4, 4, 0)]
  for piece in pieces {
    expect piece.area.to_fixed(3) == if piece.role == :first { "10700.000" } else { "9300.000" }
    expect piece.size.x == 100_000
  }
}

test "the tip of a beak is a piece, though its body is outside" {
  pieces = cut(heron().tiling, sized(400, 350))
  expect counts(pieces).map(it => it.0) == [12, 8]
  expect small_areas(pieces) == ["57.1", "57.1", "57.1", "57.1"]

  lower = cut(heron().tiling, Panel { ..sized(400, 350), shift_down: 10 })
  expect counts(lower).map(it => it.0) == [10, 8] and small_areas(lower).is_empty()
  expect lower[..2].map(piece => piece.area.to_fixed(1)) == ["228.6", "228.6"]
}

test "a beak parts a creature if it reaches the border, even at a point" {
  (height, nights) = each((60, 8), (70, 8), (72, 4))
  expect counts(cut(heron().tiling, sized(400, height))) == [(4, 0, 0), (nights, 0, 0)]
}

test "a piece is mirrored if its tile is flipped" {
  expect counts(cut(Tiling.plain(:tumble), sized(400, 200))) == [(4, 4, 2), (4, 4, 2)]
}

test "each separate part of a triangle, a bird or a fish counts as a piece" {
  triangles = cut(Tiling.plain(:third_turn), sized(300, 200))
  expect counts(triangles) == [(10, 3, 0), (10, 3, 0)] and small_areas(triangles).is_empty()

  birds = cut(examples.all[0].tiling, Panel {})
  expect counts(birds) == [(30, 9, 0), (24, 8, 0)]
  expect small_areas(birds).size == 5 and total_area(birds) == "120000.000"
}

test "a piece of just 100 mm² isn't small" {
  expect small_areas(cut(squares, sized(220, 220))).is_empty()
  expect small_areas(cut(squares, sized(220, 219))) == ["95.0", "95.0", "95.0", "95.0"]
}

test "there can be a thousand pieces, and no more" {
  most = Panel { width: 800, height: 500, tile_size: 20, shift_down: 10 }
  expect cut(squares, most).size == 1000
  expect cut_up(squares, Panel {
    width: 1540,
    height: 260,
    tile_size: 20,
    shift_right: 10,
    shift_down: 10,
  }) is none

  expect cut_up(squares, Panel { width: 3000, height: 3000, tile_size: 20 }) is none
}

test "a panel can lie inside one tile" {
  panel = Panel { width: 50, height: 50, tile_size: 300, shift_right: -100, shift_down: -100 }
  pieces = cut(squares, panel)
  expect counts(pieces) == [(1, 0, 0), (0, 0, 0)] and total_area(pieces) == "2500.000"
}

// The shortest distance between two pins, worked out by hand.
table pin_distance(floor: Floor) -> F64 {
  :slide or :flip       => 1500.0 * 2.0.sqrt()
  :half_turn or :tumble => 2000.0
  :third_turn           => 1800.0 * 3.0.sqrt()
  :quarter_turn         => 3000.0
}

fn rings_of(cutting: Cutting) -> List<List<Vector>> {
  cutting.pieces.map(piece => {
    cutting.cutout_of(piece).outline.map(at => in_millimeters(at) + in_millimeters(piece.at))
  })
}

fn check_fills(tiling: Tiling, panel: Panel, edit rng: random.Rng) {
  cutting = cut_up(tiling, panel) else panic("there are too many pieces")
  rings = rings_of(cutting)
  size = Vector(F64(panel.width), F64(panel.height))
  room = Bounds { low: Vector(0.0, 0.0), high: size }.grown(0.0011)
  expect rings.all(ring => ring.all(at => room.has(at)))
  expect (cutting.pieces.sum(piece => cutting.cutout_of(piece).area) - size.x * size.y).abs() < 1e-4
  for i, ring in rings {
    expect (area_of(ring) - cutting.cutout(i).area).abs() <= 0.001 * line.length(ring + [ring[0]])
  }

  // Any point is in just one piece, which is a part of the tile that the page draws there.
  unit = F64(panel.tile_size) / pin_distance(tiling.floor)
  origin = size / 2.0 + Vector(F64(panel.shift_right), F64(panel.shift_down))
  for _ in 0..20 {
    at = Vector(size.x * rng.float(), size.y * rng.float())
    tile = tile_at(tiling, (at - origin) / unit)
    corners = placed(tiling.floor, tile.pair, ring(tiling, tile.role)).map(it => origin + it * unit)
    edge = corners + [corners[0]]
    if line.distance(edge, at) < unit or not room.grown(-0.01).has(at) { continue }

    expect rings.count(ring => is_inside(ring, at)) == 1
    index = rings.find_where(ring => is_inside(ring, at)) else panic("there is one")
    cutout = cutting.cutout(index)
    expect cutout.role == tile.role and cutout.is_mirrored() == tile.pair.flips()
    expect cutout.is_whole == corners.all(corner => room.grown(-0.001).has(corner))
    for point in rings[index] {
      is_corner = room.corners().any(corner => corner.distance_to(point) < 0.004)
      expect is_corner or line.distance(edge, point) < 0.003
    }
  }
}

test "the pieces fill the panel, and each is a part of the tile that's there" (
  floor: Floor,
  dents: List<Dent>,
  panel: Panel,
) {
  set_time_limit(2m)

  // A panel that's many tiles across is only more of the same.
  most = 6 * panel.tile_size
  few = Panel { ..panel, width: min(panel.width, most), height: min(panel.height, most) }
  var rng = random.new(panel.width)
  check_fills(dented(floor, dents), Panel { ..few, joins_small: false }, edit rng)
}

test "the finished pairs fill a panel of many tiles" {
  set_time_limit(2m)
  var rng = random.new(1)
  panel = Panel { width: 901, height: 333, tile_size: 31, shift_right: -1000, shift_down: 997 }
  check_fills(each(examples.all).tiling, panel, edit rng)
}

fn joined(tiling: Tiling, panel: Panel) -> Cutting {
  cut_up(tiling, Panel { ..panel, joins_small: true }) else panic("there are too many pieces")
}

fn cut_joined(tiling: Tiling, panel: Panel) -> List<Cutout> {
  cut(tiling, Panel { ..panel, joins_small: true })
}

fn in_whole_mm(sizes: [Point]) -> List<(Int, Int)> {
  expect sizes.all(size => size.x % 1000 == 0 and size.y % 1000 == 0)
  sizes.map(size => (size.x / 1000, size.y / 1000))
}

test "the tip of a beak joins the piece that it's in, which is then a plain rectangle" {
  pieces = cut_joined(heron().tiling, sized(400, 350))
  expect counts(pieces) == [(8, 4, 0), (8, 4, 0)] and small_areas(pieces).is_empty()
  expect joined(heron().tiling, sized(400, 350)).joined == 4
  hosts = pieces.filter(piece => piece.body is not none)
  expect hosts.map(it => (it.role, it.size, Int(it.outline.size)))
    == List.filled(4, (Role.second, Point(100_000, 75_000), 4))
}

test "a corner joins the strip that shares its longer side, unless it's just 100 mm²" {
  expect counts(cut_joined(squares, sized(210, 216))) == [(6, 2, 0), (6, 2, 0)]
  (strips, row) = ([(105, 8), (105, 8)].list(), [(5, 100), (100, 100), (100, 100), (5, 100)].list())
  expect in_whole_mm(joined(squares, sized(210, 216)).sizes()) == strips + row + row + strips
  expect counts(cut_joined(squares, sized(220, 220))) == [(8, 2, 0), (8, 2, 0)]
}

test "a tie goes to the lowest number, and the pieces keep their order" {
  expect in_whole_mm(joined(squares, sized(216, 216)).sizes()) == [
    (108, 8), (108, 8),
    (8, 100), (100, 100), (100, 100), (8, 100),
    (8, 108), (100, 100), (100, 100), (8, 108),
    (100, 8), (100, 8),
  ]
}

test "a whole piece that takes one in is no longer whole" {
  panel = Panel { width: 381, height: 380, tile_size: 190 }
  expect counts(cut(squares, panel)) == [(4, 2, 0), (4, 2, 0)]
  expect counts(cut_joined(squares, panel)) == [(2, 0, 0), (2, 0, 0)]
  expect joined(squares, panel).sizes() == List.filled(4, Point(190_500, 190_000))
}

test "a finished pair's small pieces are joined, and only what's left is counted" {
  (bats, foxes) = (examples.all[1].tiling, examples.all[2].tiling)
  expect joined(bats, Panel {}).joined == 20
  expect counts(cut_joined(bats, Panel {})) == [(25, 9, 10), (24, 8, 12)]
  smaller = Panel { width: 300, height: 200 }
  expect joined(foxes, smaller).joined == 11
  expect counts(cut_joined(foxes, smaller)) == [(27, 10, 0), (21, 10, 0)]
}

test "the thousand are counted before joining" {
  // It has 40 rows of 25, and then a small strip on each side of every row.
  panel = Panel { width: 500, height: 800, tile_size: 20, shift_right: 10, joins_small: true }
  expect cut(squares, panel).size == 1000
  expect cut_up(squares, Panel { ..panel, width: 502 }) is none
  expect cut(squares, Panel { ..panel, width: 502, height: 720 }).size == 900
}

// Compares the joined plan with the unticked one. For each piece of that, it returns the joined
// piece that it's now in, or none if it's too thin to tell.
fn check_joins(apart: Cutting, after: Cutting) -> List<Size?> {
  rings = rings_of(after)
  expect after.small_count() == 0 and after.pieces.size + after.joined == apart.pieces.size
  var owners = List<Size?>(), areas = List.filled(rings.size, 0.0), unplaced = 0.0, last = -1
  for i, piece in apart.pieces {
    before = apart.cutout(i)
    if before.clearing.radius < 0.005 {
      owners.push(none)
      unplaced += before.area
      continue
    }

    middle = in_millimeters(piece.at) + before.clearing.middle
    expect rings.count(ring => is_inside(ring, middle)) == 1
    owner = rings.find_where(ring => is_inside(ring, middle)) else panic("there is one")
    owners.push(owner)
    areas[owner] += before.area
    if before.is_small() { continue }

    now = after.cutout(owner)
    expect owner > last and now.role == before.role and now.pose == before.pose
    last = owner
    if now.body is none {
      expect now == before and after.pieces[owner].at == piece.at
    } else {
      expect now.area > before.area - 1e-9 and not now.is_whole
    }
  }

  for i, ring in rings {
    expect -1e-6 < after.cutout(i).area - areas[i] < unplaced + 1e-6
    expect (area_of(ring) - after.cutout(i).area).abs() <= 0.001 * line.length(ring + [ring[0]])
  }

  [before, now] = [apart, after].map(it => it.pieces.sum(piece => it.cutout_of(piece).area))
    else panic("there are two")
  expect (now - before).abs() < 1e-4
  owners
}

test "joined pieces cover just what their parts did, and the others are as they were" (
  floor: Floor,
  dents: List<Dent>,
  panel: Panel,
) {
  set_time_limit(2m)
  tile_size = 20 + panel.tile_size % 40
  (width, height) = (50 + panel.width % (3 * tile_size), 50 + panel.height % (3 * tile_size))
  (tiling, few) = (dented(floor, dents), Panel { ..panel, tile_size, width, height })
  apart = cut_up(tiling, Panel { ..few, joins_small: false }) else panic("there are few pieces")
  _ = check_joins(apart, joined(tiling, few))
}

test "whole tiles that are small are joined too, and those that are alike share a cutout" {
  notch = [Point(2000, 0), Point(400, 50), Point(400, 1950), Point(2000, 2000)]
  thin = with_path(squares, 1, notch)
  panel = Panel { width: 160, height: 120, tile_size: 20 }
  (apart, after) = (cut_up(thin, panel) else panic("there are few pieces"), joined(thin, panel))
  _ = check_joins(apart, after)
  expect counts(cut_joined(thin, panel)) == [(0, 0, 0), (24, 0, 0)]
  expect after.sizes() == List.filled(24, Point(40_000, 20_000))
  expect Set.of(after.pieces.map(piece => piece.cutout)).size == 2
}

// A plain way to measure it: try every side of one against every side of the other.
fn shared_length(one: [Vector], other: [Vector]) -> F64 {
  var length = 0.0
  for i, from in one {
    to = one[(i + 1) % one.size]
    if any j in 0..other.size {
      other[j].distance_to(to) < 0.003 and other[(j + 1) % other.size].distance_to(from) < 0.003
    } {
      length += from.distance_to(to)
    }
  }

  length
}

test "each small piece is joined to the neighbor that shares the most with it" {
  set_time_limit(2m)
  floor = each(Floor.all)
  var rng = random.new(Int(floor)), compared = 0
  for _ in 0..30 {
    dents = List.filled_by(rng.below(30), _ => Dent {
      edge: u8(rng.below(4)),
      segment: u8(rng.below(256)),
      across: i8(rng.below(101) - 50),
      down: i8(rng.below(101) - 50),
    })

    tiling = dented(floor, dents)
    panel = Panel { width: 50 + rng.below(60), height: 70, tile_size: 20 + rng.below(30) }
    apart = cut_up(tiling, panel) else panic("there are few pieces")
    (owners, rings) = (check_joins(apart, joined(tiling, panel)), rings_of(apart))
    for i, ring in rings {
      if not apart.cutout(i).is_small() { continue }
      lengths = rings.map(other => shared_length(ring, other))
      longest = lengths.max() else panic("there are pieces")
      chosen = lengths.find_where(it => it > 0.0 and it >= longest - 0.01) else panic("it has one")
      expect (owners[i] else continue) == (owners[chosen] else continue)
      compared += 1
    }
  }

  expect compared > 50
}
