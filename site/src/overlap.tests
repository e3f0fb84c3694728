import ./floor { Floor }
import ./helpers { Dent, dented, polygon, tiles_over }
import ./layout { to_page }
import ./vector { Bounds }

const square: List<(Int, Int)> = [(0, 0), (100, 0), (100, 100), (0, 100)]

fn area_in_square(corners: [(Int, Int)]) -> F64 { shared_area(polygon(corners), polygon(square)) }

test "what's filled counts once, whichever way it's wound round and however often" {
  expect area_in_square(each(square, square.reversed(), square + square)) == 10_000.0
  expect area_in_square(square + [(0, 0)] + square.reversed()) == 0.0

  // A bow tie's two halves are wound opposite ways.
  expect area_in_square([(0, 0), (100, 100), (100, 0), (0, 100)]) == 5000.0
}

test "only what's inside the outline counts" {
  expect area_in_square([(50, -50), (150, 50), (50, 50)]) == 2500.0
  expect area_in_square([(0, 0), (100, 0), (50, -70)]) == 0.0
  expect area_in_square([(-50, -50), (300, -50), (-50, 300)]) == 10_000.0
  expect area_in_square([(10, 10), (90, 10), (50, 10)]) == 0.0
}

test "a triangle's parts in all of the tiles add up to its area" (
  floor: Floor,
  dents: [Dent; 8],
  corners: [(i8, i8); 3],
) {
  triangle = polygon(corners.map(((x, y)) => (Int(x) * 20, Int(y) * 20)))
  tiles =
    tiles_over(dented(floor, dents), Bounds.around(triangle.map(side => to_page(floor, side.from))))
  total = tiles.sum(((_, outline)) => shared_area(triangle, outline))
  expect (total - F64(triangle[0].side_of(triangle[1].to).abs()) / 2.0).abs() < 0.01
}
