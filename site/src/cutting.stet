// A panel once it has been cut up: its pieces, and the shapes that they have.
import ./clearing { Clearing }
import ./geometry { Point }
import ./motion { Motion }
import ./tiling { Role }
import ./vector { Vector, position }

// In square millimeters.
pub const small_area = 100

// A piece is measured in whole micrometers, so that sliding and turning it are exact.
pub const micrometers = 1000

pub fn in_millimeters(point: Point) -> Vector { position(point) / F64(micrometers) }

// The shape of a piece, face up. Whole tiles that lie the same way share one.
pub data Cutout {
  role: Role,
  is_whole: Bool,
  // It runs clockwise, and its bounding box is from (0, 0) to `size`.
  outline: List<Point>,
  size: Point,
  area: F64,
  clearing: Clearing,
  // How the pattern has turned or flipped its tile, and where that pair's origin is, in
  // millimeters.
  pose: Motion,
  origin: Vector,
  // If it has taken in other pieces, this is the part that was its own, and that has its details.
  body: List<Point>? = none,
}

pub fn Cutout.is_mirrored(self) -> Bool { @pose.flips() }

pub fn Cutout.is_small(self) -> Bool { is_small_area(@area) }

// The allowance is for rounding, which could make a square of just 10 mm small.
pub fn is_small_area(area: F64) -> Bool { area < F64(small_area) - 1e-7 }

// `cutout` is an index, and `at` is measured from the panel's top left corner.
pub data Piece { cutout: Size, at: Point }

// The pieces are in the order that they're numbered in. `scale` is in millimeters to a unit of the
// pattern. `joined` counts the small pieces that have become parts of these.
pub data Cutting { scale: F64, cutouts: List<Cutout>, pieces: List<Piece>, joined: Int = 0 }

pub fn Cutting.cutout_of(self, piece: Piece) -> read Cutout { @cutouts[piece.cutout] }

// The cutout of the piece that has this place in the order.
pub fn Cutting.cutout(self, index: Size) -> read Cutout { @cutout_of(@pieces[index]) }

pub fn Cutting.sizes(self) -> List<Point> { @pieces.map(piece => @cutout_of(piece).size) }

pub fn Cutting.small_count(self) -> Int { @pieces.count(piece => @cutout_of(piece).is_small()) }
