import ./helpers { stroke }

// Each row of letters is a row of square cells, and each letter a piece, from "a" on.
pub fn drawn(rows: [Str], cell: Vector = Vector(1.0, 1.0)) -> Mosaic {
  var sides = Map<u8, Map<(Int, Int), (Int, Int)>>()
  for y, row in rows {
    for x, letter in row.bytes {
      corners: List<(Int, Int)> = [(x, y), (x + 1, y), (x + 1, y + 1), (x, y + 1)]
      for i, (dx, dy) in [(0, -1), (1, 0), (0, 1), (-1, 0)] {
        if rows.get(y + dy)?.bytes.get(x + dx) != letter {
          sides.get_or_insert(letter, Map())[corners[i]] = corners[(i + 1) % 4]
        }
      }
    }
  }

  shapes = sides.keys().sorted().map(letter => {
    next = sides.get(letter) else panic("it's a key")
    var corners: List<(Int, Int)> = [next.keys()[0]]
    for i in 1..next.size {
      corners.push(next.get(corners[i - 1]) else panic("it's closed"))
    }

    Shape { outline: stroke(corners), pins: stroke(corners) }
  })

  Mosaic(shapes, Bounds.around(stroke([(0, 0), (rows[0].size, rows.size)])), cell)
}

fn first_two(rows: [Str]) -> List<Vector>? {
  mosaic = drawn(rows)
  mosaic.outline(try mosaic.united(mosaic.rings[0], mosaic.rings[1]))
}

test "a piece borders those that share a line with it, and not just a point" {
  mosaic = drawn(["ab", "cd"], cell: Vector(2.0, 3.0))
  expect mosaic.across(mosaic.rings[0]) == [(1, 3_000_000), (2, 2_000_000)]
}

test "a stretch is measured along its bends" {
  tip = Shape { outline: stroke([(4, 4), (1, 0), (7, 0)]), pins: [] }
  rest = stroke([(0, 0), (1, 0), (4, 4), (7, 0), (8, 0), (8, 8), (0, 8)])
  mosaic = Mosaic([tip, Shape { outline: rest, pins: [] }], Bounds.around(rest), Vector(1.0, 1.0))
  expect mosaic.across(mosaic.rings[0]) == [(1, 10_000_000)]
}

test "two pieces make one outline, with no trace of the line between them" {
  expect first_two(["ab", "bb"]) == stroke([(0, 0), (2, 0), (2, 2), (0, 2)])
  expect first_two(["ab", "cb"]) == stroke([(0, 0), (2, 0), (2, 2), (1, 2), (1, 1), (0, 1)])
}

test "two pieces that shut in a third make no outline, even if they only close at a point" {
  expect first_two(["aaa", "acb", "aaa"]) is none
  expect first_two(["aaa", "acb", "aad"]) is none
  expect first_two(["aaa", "acb", "add"]) is not none
}
