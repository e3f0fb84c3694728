import ./geometry { Segment }
import ./helpers {
  Dent, Somewhere, are_close, covers_once, dented, path_points, tiles_over, transformed,
}
import ./svg

fn window_at(x: i16, y: i16) -> Bounds {
  Bounds.around([Vector(F64(x), F64(y)), Vector(F64(x) + 5003.0, F64(y) + 3989.0)])
}

test "the tiles cover the page with no gap or overlap" (
  floor: Floor,
  dents: List<Dent>,
  x: i16,
  y: i16,
) {
  expect covers_once(dented(floor, dents), window_at(x, y))
}

test "every edge borders exactly two tiles, one of each kind" (
  floor: Floor,
  dents: List<Dent>,
  x: i16,
  y: i16,
) {
  area = window_at(x, y)
  var owners = Map<List<(Int, Int)>, List<Text>>()
  for (role, outline) in tiles_over(dented(floor, dents), area) {
    for segment in outline {
      if not area.has(to_page(floor, segment.from)) or not area.has(to_page(floor, segment.to)) {
        continue
      }

      owners.get_or_insert(ends(segment), []).push(role.name)
    }
  }

  for _, roles in owners { expect roles.sorted() == ["first", "second"] }
}

fn ends(segment: Segment) -> List<(Int, Int)> {
  [(segment.from.x, segment.from.y), (segment.to.x, segment.to.y)].sorted()
}

test "every point has a tile to draw in" (floor: Floor, dents: List<Dent>, x: i16, y: i16) {
  tiling = dented(floor, dents)
  _ = tile_at(tiling, Vector(F64(x), F64(y)))
  for corner in placed(floor, Motion {}, ring(tiling, :first)) { _ = tile_at(tiling, corner) }
}

test "the two creatures alternate" {
  squares = Tiling.plain(:half_turn)
  expect tile_at(squares, Vector(500.0, 500.0)) == Tile { role: :first, pair: Motion {} }
  expect tile_at(squares, Vector(2500.0, 500.0)) == Tile { role: :second, pair: Motion {} }
  expect tile_at(squares, Vector(-500.0, -500.0))
    == Tile { role: :first, pair: Motion { xx: -1, yy: -1 } }
}

test "on the page, every tile of a kind has the same size and shape" (floor: Floor) {
  corners = floor.scheme().corners
  original = placed(floor, Motion {}, corners)
  for pair in floor.scheme().pairs {
    moved = placed(floor, pair, corners)
    for i in 0..corners.size {
      for j in 0..i {
        expect (moved[i].distance_to(moved[j]) - original[i].distance_to(original[j])).abs() < 0.001
      }
    }

    expect unplaced(floor, pair, moved) == corners
  }
}

// The proofs measure on the grid, so this ties their lengths to the page's.
test "a length on the page is the one that the proofs keep" (floor: Floor, x: i16, y: i16) {
  (across, down) = (Int(x), Int(y))
  squared = across * across + down * down + if floor == :third_turn { across * down } else { 0 }
  expect floor.scheme().is_slanted == (floor == :third_turn)
  expect (to_page(floor, Point(across, down)).length() - F64(squared).sqrt()).abs() < 0.001
}

// The cover is proved for the endless pattern. These two show that the page draws that pattern: all
// of it that's in view, once, and in the right place.
test "each pair that reaches a window is listed once, and nothing else is but pairs" (
  floor: Floor,
  dents: List<Dent>,
  x: i16,
  y: i16,
  width: u8,
  height: u8,
) {
  (tiling, scheme) = (dented(floor, dents), floor.scheme())
  low = Vector(F64(x), F64(y)) / 4.0
  area = Bounds { low, high: low + Vector(F64(width), F64(height)) * 30.0 }
  found = pairs_over(tiling, area)
  var count = 0
  for pair in scheme.pairs {
    taken = Bounds.around(placed(floor, pair, ring(tiling, :first) + ring(tiling, :second)))
    for row in -15..=15 {
      for column in -15..=15 {
        slide = Point(column * scheme.repeat.x, row * scheme.repeat.y)
        (from, to) = (taken.low + to_page(floor, slide), taken.high + to_page(floor, slide))
        is_listed = found.has(pair.shifted(slide.x, slide.y))
        if is_listed { count += 1 }
        if from.x <= area.high.x
            and area.low.x <= to.x
            and from.y <= area.high.y
            and area.low.y <= to.y {
          expect is_listed
        }
      }
    }
  }

  expect found.size == count
}

test "a browser draws each tile where the rules lay it" (
  floor: Floor,
  dents: List<Dent>,
  role: Role,
  somewhere: Somewhere,
) {
  (tiling, pair) = (dented(floor, dents), somewhere.on(floor))
  shown = transformed(svg.transform(floor, pair), path_points(svg.outline_path(tiling, role)))
  expect are_close(shown, placed(floor, pair, ring(tiling, role)), 0.1)
}
