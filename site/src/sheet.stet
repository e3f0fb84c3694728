// What goes where on a sheet of paper, in millimeters. Both the file and its preview are drawn from
// this, since a page can't show an SVG file that it has made.
import ./cutting { Cutting, in_millimeters }
import ./floor { Floor }
import ./motion { Motion }
import ./geometry { Point }
import ./svg
import ./tiling { Role }
import ./vector { Bounds, Vector, position }

pub table Paper | poster_name: Str | poster: Vector       | page_name: Str | page: Vector {
  iso           | "A2"             | Vector(420.0, 594.0) | "A4"           | Vector(210.0, 297.0)
  us            | "18 × 24 in"     | Vector(457.2, 609.6) | "Letter"       | Vector(215.9, 279.4)
}

pub data Sheet {
  size: Vector,
  picture: Picture,
  // Each outline is given once, under a number, however often it's laid.
  outlines: Map<Int, List<Vector>> = Map(),
  // All that's to be cut out.
  cuts: List<Laid> = [],
  rules: List<Rule> = [],
  labels: List<Label> = [],
}

// One of the sheet's outlines, by its number. `motion` takes it to its place, in micrometers.
pub data Laid { outline: Size, motion: Motion = Motion {} }

pub fn Laid.transform(self) -> Text {
  (motion, at) = (@motion, @origin())
  "matrix({motion.xx} {motion.yx} {motion.xy} {motion.yy} {at.x} {at.y})"
}

fn Laid.origin(self) -> Vector { in_millimeters(Point(@motion.dx, @motion.dy)) }

pub fn Sheet.outline_of(self, laid: Laid) -> List<Vector> {
  outline = @outlines.get(laid.outline) else panic("a sheet has the outlines that it lays")
  (motion, origin) = (laid.motion, laid.origin())
  (across, down) = (position(Point(motion.xx, motion.yx)), position(Point(motion.xy, motion.yy)))
  outline.map(at => origin + across * at.x + down * at.y)
}

pub fn outline_path(outline: [Vector]) -> Text { svg.closed_path(outline, places: 3) }

// What's printed in color, under the rules and the labels.
pub type Picture =
  // A part of the pattern, on white.
  | window(Window)
  // Each creature by itself, faintly.
  | figures(List<Figure>)
  // A panel's pieces as they'll look, on white, with their outlines drawn.
  | finished(inlay: Inlay, line_width: F64)
  // A panel's pieces, faintly.
  | faint(Inlay)

// `frame` is on the sheet, and `area` is in the pattern.
pub data Window { frame: Bounds, area: Bounds }

// `scale` is in millimeters to a unit of the pattern.
pub data Figure { role: Role, scale: F64, origin: Vector }

// Pieces of a panel, which are some of the sheet's outlines. A face has its outline's number.
pub data Inlay { faces: Map<Int, Face>, pieces: List<Laid> }

// What's printed on an outline. `details` is the transform that puts its creature's details there,
// and they stop at `body` if it has one.
pub data Face { role: Role, details: Text, body: List<Vector>? }

// The outlines and the inlay for some pieces, each of which is laid by the index of its cutout.
pub fn inlaid(
  floor: Floor,
  cutting: Cutting,
  take pieces: List<Laid>,
) -> (Map<Int, List<Vector>>, Inlay) {
  var outlines = Map<Int, List<Vector>>(), faces = Map<Int, Face>()
  for index in Set.of(pieces.map(piece => Int(piece.outline))) {
    cutout = cutting.cutouts[index]
    slide = "translate({cutout.origin.x.to_fixed(3)} {cutout.origin.y.to_fixed(3)})"
    outlines[index] = cutout.outline.map(in_millimeters)
    faces[index] = Face {
      role: cutout.role,
      details: "{slide} scale({cutting.scale}) {svg.transform(floor, cutout.pose)}",
      body: cutout.body.map(points => points.map(in_millimeters)),
    }
  }

  (outlines, Inlay { faces, pieces })
}

pub data Rule { path: Text, width: F64, color: Literal = svg.dark }

pub const ruler_length = 50.0

// A line for checking that a sheet was printed at full size. `start` is its left end, which is
// rounded to `places` if that's given.
pub fn ruler(start: Vector, places: Size? = none) -> Rule {
  tick = start - Vector(0.0, 2.0)
  move = if places is some(count) {
    svg.open_path([tick], places: count)
  } else {
    "M{tick.x},{tick.y}"
  }

  Rule { path: "{move}v2h{ruler_length}v-2", width: 0.3 }
}

// `at` is on the baseline.
pub data Label {
  words: Text,
  at: Vector,
  size: F64,
  is_centered: Bool = false,
  is_italic: Bool = false,
}

pub fn number_label(number: Int, middle: Vector, size: F64) -> Label {
  Label { words: "{number}", at: middle + Vector(0.0, 0.35 * size), size, is_centered: true }
}

pub fn Label.anchor(self) -> Literal {
  if @is_centered { "middle" } else { "start" }
}

pub fn Label.style(self) -> Literal {
  if @is_italic { "italic" } else { "normal" }
}

pub const faintness = 0.3
pub const cut_width = 0.25
pub const cut_color: Literal = "#000000"
pub const typeface: Literal = "Palatino, Georgia, serif"
