import ./cells { drawn }
import ./helpers { stroke }

fn first_two(rows: [Text]) -> List<Vector>? {
  mosaic = drawn(rows)
  mosaic.outline(try mosaic.united(mosaic.rings[0], mosaic.rings[1]))
}

test "a piece borders those that share a line with it, and not just a point" {
  mosaic = drawn(["ab", "cd"], cell: Vector(2.0, 3.0))
  expect mosaic.across(mosaic.rings[0]) == [(1, 3_000_000), (2, 2_000_000)]
}

test "a stretch is measured along its bends" {
  tip = Footprint { outline: stroke([(4, 4), (1, 0), (7, 0)]), pins: [] }
  rest = stroke([(0, 0), (1, 0), (4, 4), (7, 0), (8, 0), (8, 8), (0, 8)])
  mosaic =
    Mosaic([tip, Footprint { outline: rest, pins: [] }], Bounds.around(rest), Vector(1.0, 1.0))
  expect mosaic.across(mosaic.rings[0]) == [(1, 10_000_000)]
}

test "two pieces make one outline, with no trace of the line between them" {
  expect first_two(["ab", "bb"]) == stroke([(0, 0), (2, 0), (2, 2), (0, 2)])
  expect first_two(["ab", "cb"]) == stroke([(0, 0), (2, 0), (2, 2), (1, 2), (1, 1), (0, 1)])
}

test "two pieces that shut in a third make no outline, even if they only close at a point" {
  expect first_two(["aaa", "acb", "aaa"]) is none
  expect first_two(["aaa", "acb", "aad"]) is none
  expect first_two(["aaa", "acb", "add"]) is not none
}
