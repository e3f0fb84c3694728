import ./floor { Floor }
import ./helpers { Dent, dented }
import ./sheet_file

test "two squares are the same size, one above the other" {
  // An A4 sheet leaves 217 mm of height for the two of them.
  squares = Design.plain(:half_turn)
  file = sheet_file.write(squares, templates(squares, :iso))
  expect file.contains(`width="210mm" height="297mm" viewBox="0 0 210 297"`)
  expect file.contains("This is 50 mm") and file.contains(`d="M15,280v2h50v-2"`)
  expect file.contains(`<path d="M50.750,43.000 159.250,43.000 159.250,151.500 50.750,151.500Z"/>`)
  expect file.contains(
    `<path d="M50.750,162.500 159.250,162.500 159.250,271.000 50.750,271.000Z"/>`
  )
}

test "edges that fit together have the same letter" {
  tiling = Tiling.plain(:half_turn)
  [first, second] = pieces(tiling, Paper.iso.page) else panic("there are two pieces")

  // These go clockwise from the top. The first square's right side is the second one's left.
  expect letters(tiling, first).map(it => it.words) == ["A", "B", "C", "D"]
  expect letters(tiling, second).map(it => it.words) == ["A", "D", "C", "B"]
  expect letters(tiling, first)[0].at.distance_to(Vector(105.0, 48.4)) < 2.5
}

test "the sheet says to turn pieces over only if the floor has flips" {
  turned_over = Floor.all.filter(
    floor => templates(Design.plain(floor), :us).labels
      .any(label => label.words.contains("Turn half"))
  )
  expect turned_over == [:flip, :tumble]
}

test "both pieces are whole, apart and at one scale" (
  floor: Floor,
  dents: List<Dent>,
  paper: Paper,
) {
  tiling = dented(floor, dents)
  [first, second] = pieces(tiling, paper.page) else panic("there are two pieces")
  (upper, lower) = (Bounds.around(first.outline), Bounds.around(second.outline))
  printable = Bounds { low: Vector(14.9, 30.0), high: paper.page - Vector(14.9, 20.0) }
  expect (upper.corners() + lower.corners()).all(corner => printable.has(corner))
  expect upper.high.y + 10.0 < lower.low.y
  expect first.scale == second.scale
  _ = templates(Design { ..Design.plain(floor), tiling }, paper)
}
