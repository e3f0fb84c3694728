import ./floor { Floor }
import ./helpers { Dent, are_close, dented, path_points, with_path }
import ./outline { segments }
import ./sheet_file

test "two squares are the same size, one above the other" {
  // An A4 sheet leaves 217 mm of height for the two of them.
  squares = Design.plain(:half_turn)
  file = sheet_file.write(squares, templates(squares, :iso))
  expect file.contains(`width="210mm" height="297mm" viewBox="0 0 210 297"`)
  expect file.contains("This is 50 mm") and file.contains(`d="M15,280v2h50v-2"`)
  expect file.contains(`<path d="M50.750,43.000 159.250,43.000 159.250,151.500 50.750,151.500Z"/>`)
  expect file.contains(
    `<path d="M50.750,162.500 159.250,162.500 159.250,271.000 50.750,271.000Z"/>`
  )
}

test "edges that fit together have the same letter" {
  tiling = Tiling.plain(:half_turn)
  [first, second] = figures(tiling, Paper.iso.page) else panic("there are two pieces")

  // These go clockwise from the top. The first square's right side is the second one's left.
  expect letters(tiling, first).map(it => it.words) == ["A", "B", "C", "D"]
  expect letters(tiling, second).map(it => it.words) == ["A", "D", "C", "B"]
  expect letters(tiling, first)[0].at.distance_to(Vector(105.0, 48.4)) < 2.5
}

test "the sheet says to turn pieces over only if the floor has flips" {
  turned_over = Floor.all.filter(
    floor => templates(Design.plain(floor), :us).labels
      .any(label => label.words.contains("Turn half"))
  )
  expect turned_over == [:flip, :tumble]
}

test "both pieces are whole, apart and at one scale" (
  floor: Floor,
  dents: List<Dent>,
  paper: Paper,
) {
  tiling = dented(floor, dents)
  [first, second] = figures(tiling, paper.page) else panic("there are two pieces")
  sheet = templates(Design { ..Design.plain(floor), tiling }, paper)
  [upper, lower] =
    sheet.cuts.map(cut => Bounds.around(sheet.outline_of(cut))) else panic("there are two cuts")
  printable = Bounds { low: Vector(14.9, 30.0), high: paper.page - Vector(14.9, 20.0) }
  expect (upper.corners() + lower.corners()).all(corner => printable.has(corner))
  expect upper.high.y + 10.0 < lower.low.y
  expect first.scale == second.scale
}

// Gives each edge a lopsided tooth of its own size, so that it fits one side only, and one way up.
fn toothed(floor: Floor) -> Design {
  var design = Design.plain(floor)
  for edge, path in Tiling.plain(floor).paths() {
    along = placed(floor, Motion {}, path)
    step = along[1] - along[0]
    tip = along[0] + step * 0.3 + Vector(step.y, -step.x) * (0.06 + 0.03 * F64(edge))
    tooth = [along[0] + step * 0.2, tip, along[0] + step * 0.35].map(at => to_grid(floor, at))
    design.tiling = with_path(design.tiling, edge, path[..1] + tooth + path[1..])
  }

  design
}

// A piece's sides as a person sees them, clockwise from each corner's dot to the next.
fn sides_seen(sheet: Sheet, piece: Size) -> List<List<Vector>> {
  (outline, dots) = (sheet.outline_of(sheet.cuts[piece]), path_points(sheet.rules[piece].path))
  var found = List<List<Vector>>()
  for at in outline + outline[..1] {
    if not found.is_empty() { found[found.size - 1].push(at) }
    if dots.any(dot => dot.distance_to(at) < 0.1) { found.push([at]) }
  }

  found[..found.size - 1]
}

fn middle_of(letter: Label) -> Vector { letter.at - Vector(0.0, 0.35 * letter.size) }

// The side that's nearest to a letter, which has to be printed once on the piece.
fn side_lettered(sheet: Sheet, piece: Size, letter: Str) -> List<Vector> {
  outline = sheet.outline_of(sheet.cuts[piece]).map(at => to_grid(:slide, at * 100.0))
  inside = sheet.labels.filter(label => {
    label.words == letter
      and contains(segments(outline + outline[..1]), to_grid(:slide, middle_of(label) * 100.0))
  })

  [label] = inside else panic("{letter} should be on the piece once")
  sides_seen(sheet, piece).min_by(side => line.distance(side, middle_of(label)))
    else panic("a piece has sides")
}

// How far along and how far out each point is, from the straight line between a side's ends.
fn profile(side: [Vector]) -> List<Vector> {
  step = (side[side.size - 1] - side[0]) / side[0].distance_to(side[side.size - 1])
  side.map(at => Vector(step.dot(at - side[0]), Vector(step.y, -step.x).dot(at - side[0])))
}

test "on every floor, the sides with one letter fit together, with a piece turned over if it says so" (
  floor: Floor,
  paper: Paper,
) {
  sheet = templates(toothed(floor), paper)
  count = floor.scheme().corners.size
  expect sides_seen(sheet, 0).size == count and sides_seen(sheet, 1).size == count
  expect sheet.labels.count(label => label.words.size == 1) == 2 * count

  var needs_turning_over = false
  for letter in ["A", "B", "C", "D"][..count] {
    (tooth, notch) = (side_lettered(sheet, 0, letter), side_lettered(sheet, 1, letter))
    if are_close(profile(tooth), profile(notch.reversed()), 0.01) { continue }
    expect are_close(profile(tooth), profile(notch.map(at => Vector(-at.x, at.y))), 0.01)
    needs_turning_over = true
  }

  expect sheet.labels.any(label => label.words.contains("Turn half")) == needs_turning_over
}

test "however tangled a design is, each letter is beside its own side" (
  floor: Floor,
  dents: List<Dent>,
  role: Role,
) {
  tiling = dented(floor, dents)
  piece = figures(tiling, Paper.iso.page)[Int(role)]
  for i, letter in letters(tiling, piece) {
    side = points(if role == :first { tiling.edges[i] } else { tiling.sides[i] })
    on_sheet = placed(floor, Motion {}, side).map(at => piece.origin + at * piece.scale)
    expect line.distance(on_sheet, middle_of(letter)) < letter.size + 0.001
  }
}
