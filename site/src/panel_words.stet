// What the page says about a panel.
import fields

import ./cutting { Cutting, small_area }
import ./design { Design }
import ./geometry { Point }
import ./packing { fits_either_way }
import ./pieces { most_pieces }
import ./stock { Nesting, Stock }
import ./tiling { Role }

// `sheets` is none if the panel is refused.
pub data Tally { creature: Text, pieces: Int, whole: Int, mirrored: Int, sheets: Int? }

pub Tally is fields.Fields

pub fn tally(design: Design, cutting: Cutting, nesting: Nesting?, role: Role) -> Tally {
  own = cutting.pieces.filter(piece => cutting.cutout_of(piece).role == role)
  Tally {
    creature: design.distinct_name(role),
    pieces: own.size,
    whole: own.count(piece => cutting.cutout_of(piece).is_whole),
    mirrored: own.count(piece => cutting.cutout_of(piece).is_mirrored()),
    sheets: nesting.map(found => Int(found.headings.count(heading => heading.role == role))),
  }
}

pub fn small_pieces(cutting: Cutting) -> Text {
  match cutting.small_count() {
    0 => "No piece is small (under {small_area} mm²)."
    1 => "1 piece is small (under {small_area} mm²), and is ringed on the plan. {advice}"
    count =>
      "{count} pieces are small (under {small_area} mm²), and are ringed on the plan. {advice}"
  }
}

const advice = "Tick “Join small pieces”, or try another size or shift."

pub fn joined_pieces(cutting: Cutting) -> Text {
  match cutting.joined {
    0 => "No pieces were joined."
    1 => "1 piece was joined to its neighbor."
    count => "{count} pieces were joined to their neighbors."
  }
}

pub fn too_many() -> Text {
  "This panel would have too many pieces: over {most_pieces.with_commas()}. "
    + "Try a larger tile size, or a smaller width or height."
}

pub fn too_large(design: Design, cutting: Cutting, stock: Stock) -> Text {
  sizes = cutting.sizes()
  index = sizes.find_where(size => not fits_either_way(size, stock.room()))
    else panic("a piece is too large")
  larger = Stock.all.first_where(other => other.takes(cutting)).map(it => ", or {it.label} sheets")
  "Piece {index + 1} ({design.name(cutting.cutout(index).role)}) is too large for {stock.label} "
    + "sheets, even after a quarter turn. It’s {measures(sizes[index])}, and there’s room for "
    + "{measures(stock.room())}. Try a smaller tile size{larger else ""}."
}

// These are rounded up, so that a piece which is only just too large doesn't seem to fit.
fn measures(size: Point) -> Text {
  "{F64(size.x.ceil_div(100)) / 10.0} × {F64(size.y.ceil_div(100)) / 10.0} mm"
}
