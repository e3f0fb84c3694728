// What goes where on a sheet of paper, in millimeters. Both the file and its preview are drawn from
// this, since a page can't show an SVG file that it has made.
import ./tiling { Role }
import ./vector { Bounds, Vector }

pub table Paper | poster_name: Str | poster: Vector       | page_name: Str | page: Vector {
  iso           | "A2"             | Vector(420.0, 594.0) | "A4"           | Vector(210.0, 297.0)
  us            | "18 × 24 in"     | Vector(457.2, 609.6) | "Letter"       | Vector(215.9, 279.4)
}

pub data Sheet {
  size: Vector,
  // A part of the pattern, in full color.
  window: Window? = none,
  // Creatures to cut out, with their colors printed faintly.
  pieces: List<Piece> = [],
  rules: List<Rule> = [],
  labels: List<Label> = [],
}

// `frame` is on the sheet, and `area` is in the pattern.
pub data Window { frame: Bounds, area: Bounds }

// `scale` is in millimeters to a unit of the pattern.
pub data Piece { role: Role, scale: F64, origin: Vector, outline: List<Vector> }

pub data Rule { path: Text, width: F64 }

// `at` is on the baseline.
pub data Label {
  words: Text,
  at: Vector,
  size: F64,
  is_centered: Bool = false,
  is_italic: Bool = false,
}

pub fn Label.anchor(self) -> Literal {
  if @is_centered { "middle" } else { "start" }
}

pub fn Label.style(self) -> Literal {
  if @is_italic { "italic" } else { "normal" }
}

pub const faintness = 0.3
pub const cut_width = 0.25
pub const cut_color: Literal = "#000000"
pub const typeface: Literal = "Palatino, Georgia, serif"
