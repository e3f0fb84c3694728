// What goes where on a sheet of paper, in millimeters. Both the file and its preview are drawn from
// this, since a page can't show an SVG file that it has made.
import ./cutting { Cutout, Cutting, in_millimeters }
import ./floor { Floor }
import ./motion { Motion }
import ./geometry { Point }
import ./svg
import ./tiling { Role }
import ./vector { Bounds, Vector }

pub table Paper | poster_name: Str | poster: Vector       | page_name: Str | page: Vector {
  iso           | "A2"             | Vector(420.0, 594.0) | "A4"           | Vector(210.0, 297.0)
  us            | "18 × 24 in"     | Vector(457.2, 609.6) | "Letter"       | Vector(215.9, 279.4)
}

pub data Sheet {
  size: Vector,
  // A part of the pattern, in full color.
  window: Window? = none,
  // Creatures to cut out, with their colors printed faintly.
  pieces: List<Piece> = [],
  // Pieces of a panel.
  inlay: Inlay? = none,
  rules: List<Rule> = [],
  labels: List<Label> = [],
}

// `frame` is on the sheet, and `area` is in the pattern.
pub data Window { frame: Bounds, area: Bounds }

// `scale` is in millimeters to a unit of the pattern.
pub data Piece { role: Role, scale: F64, origin: Vector, outline: List<Vector> }

// `cutouts` has the shapes that `pieces` need, by their indexes in the cutting.
pub data Inlay { scale: F64, cutouts: Map<Int, Cutout>, pieces: List<Laid>, look: Look }

pub type Look = finished(line_width: F64) | for_cutting

// `motion` takes the cutout onto the sheet, in micrometers.
pub data Laid { cutout: Size, motion: Motion }

pub fn Inlay.new(cutting: Cutting, take pieces: List<Laid>, look: Look) -> Inlay {
  used = Set.of(pieces.map(piece => Int(piece.cutout))).keys()
  cutouts = Map.of(used, index => (index, copy cutting.cutouts[index]))
  Inlay { scale: cutting.scale, cutouts, pieces, look }
}

pub fn Inlay.opacity(self) -> F64 {
  if @look == :for_cutting { faintness } else { 1.0 }
}

pub fn Inlay.outline(self, piece: Laid) -> List<Vector> {
  cutout = @cutouts.get(piece.cutout) else panic("an inlay has its cutouts")
  cutout.outline.map(point => in_millimeters(piece.motion.move(point)))
}

// Where a creature's details go on a cutout.
pub fn Inlay.details_transform(self, floor: Floor, cutout: Cutout) -> Text {
  "translate({cutout.origin.x.to_fixed(3)} {cutout.origin.y.to_fixed(3)}) scale({@scale}) "
    + svg.transform(floor, cutout.pose)
}

pub fn Laid.transform(self) -> Text {
  (motion, at) = (@motion, in_millimeters(@motion.move(Point(0, 0))))
  "matrix({motion.xx} {motion.yx} {motion.xy} {motion.yy} {at.x} {at.y})"
}

pub fn cutout_path(outline: [Point]) -> Text {
  svg.closed_path(outline.map(in_millimeters), places: 3)
}

pub data Rule { path: Text, width: F64, color: Literal = svg.dark }

// `at` is on the baseline.
pub data Label {
  words: Text,
  at: Vector,
  size: F64,
  is_centered: Bool = false,
  is_italic: Bool = false,
}

pub fn number_label(number: Int, middle: Vector, size: F64) -> Label {
  Label { words: "{number}", at: middle + Vector(0.0, 0.35 * size), size, is_centered: true }
}

pub fn Label.anchor(self) -> Literal {
  if @is_centered { "middle" } else { "start" }
}

pub fn Label.style(self) -> Literal {
  if @is_italic { "italic" } else { "normal" }
}

pub const faintness = 0.3
pub const cut_width = 0.25
pub const cut_color: Literal = "#000000"
pub const typeface: Literal = "Palatino, Georgia, serif"
