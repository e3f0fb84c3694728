// Pieces that are made of square cells, so that a test can draw them in letters.
import ./helpers { stroke }
import ./mosaic { Footprint, Mosaic }
import ./vector { Bounds, Vector }

// Each row of letters is a row of square cells, and each letter a piece, from "a" on.
pub fn drawn(rows: [Text], cell: Vector = Vector(1.0, 1.0)) -> Mosaic {
  var sides = Map<u8, Map<(Int, Int), (Int, Int)>>()
  for y, row in rows {
    for x, letter in row.bytes {
      corners: List<(Int, Int)> = [(x, y), (x + 1, y), (x + 1, y + 1), (x, y + 1)]
      for i, (dx, dy) in [(0, -1), (1, 0), (0, 1), (-1, 0)] {
        if rows.get(y + dy)?.bytes.get(x + dx) != letter {
          sides.get_or_insert(letter, Map())[corners[i]] = corners[(i + 1) % 4]
        }
      }
    }
  }

  footprints = sides.keys().sorted().map(letter => {
    next = sides.get(letter) else panic("it's a key")
    var corners: List<(Int, Int)> = [next.keys()[0]]
    for i in 1..next.size {
      corners.push(next.get(corners[i - 1]) else panic("it's closed"))
    }

    Footprint { outline: stroke(corners), pins: stroke(corners) }
  })

  Mosaic(footprints, Bounds.around(stroke([(0, 0), (rows[0].size, rows.size)])), cell)
}
