// Shares out a panel's pieces among the sheets that they're cut from. Lengths are in micrometers.
import ./clearing { least_size }
import ./cutting { Cutout, Cutting }
import ./geometry { Point }
import ./motion { Motion, is_rigid }
import ./packing { Slot, fits_either_way, is_packing, pack, sheet_count }
import ./tiling { Role }

pub table Stock | label: Str     | size: Point {
  a4            | "A4"           | Point(210_000, 297_000)
  letter        | "Letter"       | Point(215_900, 279_400)
  square        | "300 × 300 mm" | Point(300_000, 300_000)
  large         | "600 × 400 mm" | Point(600_000, 400_000)
}

pub const margin = 10_000

pub fn Stock.room(self) -> Point { Point(@size.x - 2 * margin, @size.y - 2 * margin) }

pub fn Stock.takes(self, cutting: Cutting) -> Bool {
  cutting.sizes().all(size => fits_either_way(size, @room()))
}

// A sheet is the `number`th of its creature's `count`. If it's roomy, space has been left for the
// numbers that go beside their pieces. Otherwise they go in the gaps.
pub data Heading { role: Role, number: Int, count: Int, is_roomy: Bool }

// There's a slot for each piece, and a heading for each sheet.
pub data Nesting { stock: Stock, slots: List<Slot>, headings: List<Heading> }

// None if a piece is too large.
pub fn nest(cutting: Cutting, stock: Stock) -> Nesting? {
  spec across = stock.size.x - 20_000
  spec down = stock.size.y - 20_000
  claim (result is none) == any size in cutting.sizes() {
    (size.x > across or size.y > down) and (size.y > across or size.x > down)
  }

  claim if result is some(nesting) { nesting.stock == stock and nesting.is_sound(cutting) }

  if not stock.takes(cutting) { return none }
  var slots: List<Slot?> = List.filled(cutting.pieces.size, none), headings = List<Heading>()
  for role in Role.all {
    own = List.filled_by(slots.size, i => i).filter(i => cutting.cutout(i).role == role)
    (chosen, is_roomy) = pack_pieces(cutting, own, stock.room())
    for place, i in own {
      slots[i] = Slot { ..chosen[place], sheet: headings.size + chosen[place].sheet }
    }

    count = sheet_count(chosen)
    for number in 1..=count { headings.push(Heading { role, number, count, is_roomy }) }
  }

  placed = slots.map(slot => slot else panic("every piece has a role"))
  nesting = Nesting { stock, slots: placed, headings }
  if not nesting.is_sound(cutting) { panic("the sheets are made of sound packings") }
  nesting
}

// It leaves room for the numbers, unless that would take another sheet, and says whether it did.
fn pack_pieces(cutting: Cutting, pieces: [Int], room: Point) -> (List<Slot>, Bool) {
  tight = pack(pieces.map(i => cutting.cutout(i).size), room)
  boxes = pieces.map(i => roomy_box(cutting.cutout(i), i + 1))
  if not boxes.all(box => fits_either_way(box, room)) { return (tight, false) }
  roomy = pack(boxes, room)
  if sheet_count(roomy) <= sheet_count(tight) { (roomy, true) } else { (tight, false) }
}

// Whether every piece has a place of its own, on one of its creature's sheets.
pub fn Nesting.is_sound(self, cutting: Cutting) -> Bool {
  is_packing(@slots, cutting.sizes(), @stock.room())
    and every i, slot in @slots { @headings.get(slot.sheet)?.role == cutting.cutout(i).role }
}

pub fn Nesting.pieces_on(self, sheet: Size) -> List<Size> {
  claim every piece: Size {
    result.has(piece) == (piece < @slots.size and @slots[piece].sheet == sheet)
  }

  claim every i in 1..result.size { result[i - 1] < result[i] }

  var found = List<Size>()
  for piece, slot in @slots {
    if slot.sheet == sheet { found.push(piece) }
  }

  found
}

pub fn has_room_for(cutout: Cutout, number: Int) -> Bool {
  cutout.clearing.size_for(number) >= least_size
}

// A number that's beside its piece goes underneath, whichever way the piece is turned.
pub fn roomy_box(cutout: Cutout, number: Int) -> Point {
  if has_room_for(cutout, number) { return cutout.size }
  Point(max(cutout.size.x + 3000, 6000), max(cutout.size.y + 3000, 6000))
}

// Takes a cutout of this size to its slot on the sheet.
pub fn motion_to(slot: Slot, size: Point) -> Motion {
  // It's still face up, and at real size.
  claim not result.flips() and is_rigid(result, false)

  (dx, dy) = (margin + slot.at.x, margin + slot.at.y)
  if not slot.is_turned { return Motion { dx, dy } }
  Motion { xx: 0, xy: -1, yx: 1, yy: 0, dx: dx + size.y, dy }
}

spec fn is_in_box(point: Point, size: Point) -> Bool {
  0 <= point.x <= size.x and 0 <= point.y <= size.y
}

// Where a point of a piece's bounding box is on its sheet.
fn Nesting.place(self, cutting: Cutting, piece: Size, point: Point) -> Point {
  motion_to(@slots[piece], cutting.cutout(piece).size).move(point)
}

// No cut comes within 10 mm of a sheet's edge.
pub proof fn cuts_keep_off_the_edges(
  nesting: Nesting,
  cutting: Cutting,
  piece: Size,
  point: Point,
) {
  require nesting.is_sound(cutting)
  require piece < cutting.pieces.size and is_in_box(point, cutting.cutout(piece).size)

  spec (at, sheet) = (nesting.place(cutting, piece, point), nesting.stock.size)
  claim 10_000 <= at.x <= sheet.x - 10_000 and 10_000 <= at.y <= sheet.y - 10_000
}

// No two cuts meet, or even come within 3 mm.
pub proof fn cuts_keep_apart(
  nesting: Nesting,
  cutting: Cutting,
  one: Size,
  a: Point,
  other: Size,
  b: Point,
) {
  require nesting.is_sound(cutting)
  require one < other < cutting.pieces.size
    and nesting.slots[one].sheet == nesting.slots[other].sheet
  require is_in_box(a, cutting.cutout(one).size) and is_in_box(b, cutting.cutout(other).size)

  spec (from, to) = (nesting.place(cutting, one, a), nesting.place(cutting, other, b))
  claim (to.x - from.x).abs() >= 3000 or (to.y - from.y).abs() >= 3000
}
