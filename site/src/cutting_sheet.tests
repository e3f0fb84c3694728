// These read the files back, and compare the sheets with the plan.
import html

import ./detail { Detail }
import ./examples
import ./floor { Floor }
import ./helpers {
  Dent, are_close, dented, heron, is_inside, path_points, sized, stroke, transformed,
}
import ./panel { Panel }
import ./pieces { cut_up }
import ./plan { plan }
import ./printout { Printout, attribute }
import ./sheet_file
import ./stock { Stock, nest }

// The plan comes first. It's none if the panel is refused.
fn files(take design: Design, panel: Panel, stock: Stock = :a4) -> List<Text>? {
  design.panel.value = panel
  cutting = try cut_up(design.tiling, panel)
  nesting = try nest(cutting, stock)
  sheets = List.filled_by(nesting.headings.size, i => cutting_sheet(design, cutting, nesting, i))
  ([plan(design, cutting)].list() + sheets).map(sheet => sheet_file.write(design, sheet))
}

fn titles(design: Design, panel: Panel, stock: Stock = :a4) -> List<Text>? {
  (try files(design, panel, stock: stock))[1..].map(file => copy Printout(file).words[0].text)
}

const squares = Design.plain(:half_turn)

const two_each: List<Text> = [
  "Day, sheet 1 of 2",
  "Day, sheet 2 of 2",
  "Night, sheet 1 of 2",
  "Night, sheet 2 of 2",
]

test "squares take as many sheets as their real size needs, and are never shrunk to fit" {
  expect titles(squares, sized(400, 200)) == two_each
  expect titles(squares, sized(380, 380, tile_size: 190)) == two_each
  expect titles(squares, sized(400, 400, tile_size: 200)) is none
  expect titles(squares, sized(400, 400, tile_size: 200), stock: :square) == two_each
}

test "only the pieces have to fit, and not the tiles that they're trimmed from" {
  expect titles(squares, sized(554, 380, tile_size: 300)) == two_each
  expect titles(squares, sized(555, 380, tile_size: 300)) is none
}

test "a sheet is its own size, and has a ruler" {
  (stock, width, height) = each(
    (Stock.a4, 210.0, 297.0),
    (Stock.letter, 215.9, 279.4),
    (Stock.square, 300.0, 300.0),
    (Stock.large, 600.0, 400.0),
  )
  sheet = Printout((files(squares, sized(400, 200), stock: stock) else panic("it fits"))[1])
  expect sheet.size == Vector(width, height) and sheet.says("50 mm")
  expect sheet.rules.map(it => it.0) == ["M{(width - 60.0).to_fixed(1)},6.3v2h50v-2"]
}

fn looped(ring: [Vector]) -> List<Vector> { ring.list() + [ring[0]] }

// The slide and turn that lay one ring on another, as a function of a point.
fn carried(from: [Vector], to: [Vector], at: Vector) -> Vector {
  far = List.filled_by(from.size, i => i).max_by(i => from[i].distance_to(from[0])) else 0
  (a, b, offset) = (from[far] - from[0], to[far] - to[0], at - from[0])
  if a.length() == 0.0 { return to[0] + offset }
  (along, across) = (offset.dot(a) / a.dot(a), offset.dot(Vector(-a.y, a.x)) / a.dot(a))
  to[0] + (b * along + Vector(-b.y, b.x) * across) * (a.length() / b.length())
}

fn box_gap(a: Bounds, b: Bounds) -> F64 {
  max(max(a.low.x - b.high.x, b.low.x - a.high.x), max(a.low.y - b.high.y, b.low.y - a.high.y))
}

// The cut that a number is in, or else is clearly nearest to.
fn owner(sheet: Printout, box: Bounds) -> Size {
  near = List
    .filled_by(sheet.cuts.size, i => i)
    .filter(i => box_gap(Bounds.around(sheet.cuts[i]), box) < 3.0)
  if near.first_where(i => is_inside(sheet.cuts[i], box.middle())) is some(index) {
    expect box.corners().all(corner => is_inside(sheet.cuts[index], corner))
    return index
  }

  rim = line.subdivided(looped(box.corners()), 0.2)
  gaps = near
    .map(i => (rim.map(at => line.distance(looped(sheet.cuts[i]), at)).min() else 0.0, i))
    .sorted_by(it => it.0)
  expect 0.1 < gaps[0].0 < 1.0 and gaps[1..].all(((gap, _)) => gap > 2.0 * gaps[0].0)
  gaps[0].1
}

fn check_sheets(design: Design, panel: Panel, stock: Stock) {
  all = files(design, panel, stock: stock) else return
  cutting = cut_up(design.tiling, panel) else panic("it has files")
  plan = Printout(all[0])
  var seen = List<Int>()
  for file in all[1..] {
    sheet = Printout(file)
    numbers = sheet.numbers()
    expect numbers.size == sheet.cuts.size and numbers.size > 0
    boxes = sheet.cuts.map(cut => Bounds.around(cut))
    room = Bounds { low: Vector(0.0, 0.0), high: sheet.size }.grown(-10.0 + 1e-9)
    for i, (number, box) in numbers {
      seen.push(number)
      expect owner(sheet, box) == i
      expect sheet.words[0].text.starts_with(design.name(cutting.cutout(number - 1).role))
      expect room.has(boxes[i].low) and room.has(boxes[i].high)
      expect boxes[..i].all(other => box_gap(other, boxes[i]) > 3.0 - 1e-9)
      expect numbers[..i].all(((_, other)) => box_gap(other, box) > 0.0)

      (cut, planned) = (sheet.cuts[i], plan.outlines[number - 1])
      expect cut.size == planned.size
      for k in 0..cut.size by 1 + cut.size / 12 {
        expect carried(cut, planned, cut[k]).distance_to(planned[k]) < 1e-6
      }
    }
  }

  expect seen.sorted() == List.filled_by(plan.outlines.size, i => i + 1)
}

test "every piece is on one sheet, face up, apart from the rest and with its number" (
  floor: Floor,
  dents: List<Dent>,
  panel: Panel,
  stock: Stock,
) {
  set_time_limit(2m)
  tile_size = 20 + panel.tile_size % 80
  few = Panel {
    ..panel,
    tile_size,
    width: min(panel.width, 5 * tile_size),
    height: min(panel.height, 5 * tile_size),
  }

  check_sheets(Design { ..Design.plain(floor), tiling: dented(floor, dents) }, few, stock)
}

test "so is every piece of the finished pairs" {
  set_time_limit(2m)
  design = examples.all[each(0..3)]
  (panel, stock) = each(
    (Panel {}, Stock.a4),
    (Panel { joins_small: true }, Stock.a4),
    (sized(401, 333, tile_size: 20), Stock.large),
  )
  expect files(design, panel, stock: stock) is not none
  check_sheets(design, panel, stock)
}

test "a number that's beside its piece is smaller if more room would take another sheet" {
  // Each creature has two squares, which nearly fill a sheet each, and strips that are 1 mm wide.
  (tile_size, digit_height) = each((187, "2.1"), (190, "1.4"))
  panel = sized(2 * tile_size + 2, 2 * tile_size + 2, tile_size: tile_size)
  expect titles(squares, panel) == two_each
  check_sheets(squares, panel, :a4)

  numbers = Printout((files(squares, panel) else panic("it fits"))[1]).numbers()
  expect numbers.map(((_, box)) => box.size().y).min()?.to_fixed(1) == digit_height
}

// Where the file draws a point of the first creature's details, on each of its pieces in turn.
fn drawn_at(file: Str, point: Vector) -> List<Vector?> {
  var on_cutout = Map<Text, Vector>(), group = "", found = List<Vector?>()
  for token in html.tokens(file) {
    :start(tag) = token else continue
    (link, transform) = (attribute(tag, "xlink:href"), attribute(tag, "transform"))
    if attribute(tag, "id").starts_with("cutout") { group = "#" + attribute(tag, "id") }
    if link == "#details-0" {
      [slide, scale, pose] = transform.split_text(") ").list() else panic("it has three parts")
      factor = scale.replace("scale(", "").to_float() else panic("it has a scale")
      moved = slide.replace("translate(", "matrix({factor} 0 0 {factor} ")
      on_cutout[group] = transformed(moved, transformed(pose, [point]))[0]
    } else if link.starts_with("#cutout") {
      found.push(on_cutout.get(link).map(at => transformed(transform, [at])[0]))
    }
  }

  found
}

test "a piece that's slid and turned onto its number on the plan matches it, eye and all" {
  var design = Design.plain(:tumble)
  design.first.details.push(Detail { shape: :eye, ink: :black, points: [Point(300, 500)] })
  eye = Vector(300.0, 500.0)

  // The second panel's pieces only fit after a quarter turn.
  (panel, expected) = each(
    (sized(400, 200), [(185, 75), (385, 25), (15, 175), (215, 125)].list()),
    (sized(400, 300, tile_size: 200), [(170, 100), (230, 200)].list()),
  )
  all = files(design, panel) else panic("it fits")
  (plan, on_plan) = (Printout(all[0]), drawn_at(all[0], eye))
  corner = Bounds.around(plan.outlines.flat_map(ring => ring)).low
  expect on_plan.filter_map(at => at).map(at => at - corner) == stroke(expected)

  var compared = 0
  for file in all[1..] {
    sheet = Printout(file)
    for i, drawn in drawn_at(file, eye) {
      (at, index) = (drawn else continue, sheet.numbers()[i].0 - 1)
      planned = on_plan[index] else panic("it has an eye on the plan")
      expect carried(sheet.cuts[i], plan.outlines[index], at).distance_to(planned) < 0.001
      compared += 1
    }
  }

  expect compared == expected.size
}

fn ticked(panel: Panel) -> Panel { Panel { ..panel, joins_small: true } }

test "with no small piece, joining changes no file" {
  panel = Panel { ..sized(400, 350), shift_down: 10 }
  expect files(heron(), panel) is not none
    and files(heron(), ticked(panel)) == files(heron(), panel)
}

test "it's the joined pieces that have to fit" {
  expect titles(squares, ticked(sized(381, 380, tile_size: 190))) == two_each
  expect titles(squares, sized(381, 381, tile_size: 190)) is not none
  expect titles(squares, ticked(sized(381, 381, tile_size: 190))) is none
}

// The outline that the file cuts off each piece's details at, in turn.
fn detailed_parts(file: Str) -> List<List<Vector>> {
  var clips = Map<Text, List<Vector>>(), clip: Text? = none, found = List<List<Vector>>()
  for token in html.tokens(file) {
    :start(tag) = token else continue
    if clip.take() is some(link) { clips[link] = path_points(attribute(tag, "d")) }
    if tag.name == "clippath" { clip = attribute(tag, "id").replace("inside-", "#") }
    if clips.get(attribute(tag, "xlink:href")) is some(points) {
      found.push(transformed(attribute(tag, "transform"), points))
    }
  }

  found
}

test "a joined piece's details stay where they were, and don't run on into the added part" {
  (design, panel) = (examples.all[1], Panel {})
  [apart, joined] = [panel, ticked(panel)].map(it => (files(design, it) else panic("it fits"))[0])
    else panic("there are two")
  cutting = cut_up(design.tiling, panel) else panic("it has files")
  kept = List.filled_by(cutting.pieces.size, i => i).filter(i => not cutting.cutout(i).is_small())
  (parts, eyes) = (detailed_parts(joined), drawn_at(joined, Vector(300.0, 500.0)))
  (outlines, eyes_before) = (Printout(apart).outlines, drawn_at(apart, Vector(300.0, 500.0)))
  expect parts.size == 49 and kept.size == 49
  for now, before in kept {
    expect are_close(parts[now], outlines[before], 0.003)
    expect eyes[now].map(at => at.distance_to(eyes_before[before] else panic("it's a bat")) < 0.003)
      == eyes_before[before].map(_ => true)
  }
}
