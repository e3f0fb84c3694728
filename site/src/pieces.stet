// Cuts a panel into its pieces.
import ./clearing { Clearing, clearing_in }
import ./floor { Floor, chord }
import ./frame { Frame }
import ./geometry { Point, Segment }
import ./joining { Joining, join_small }
import ./layout { pairs_over, ring, to_page }
import ./mosaic { Mosaic, Shape }
import ./motion { Motion }
import ./outline { segments }
import ./panel { Panel }
import ./tiling { Role, Tiling }
import ./trim { parts }
import ./vector { Bounds, Vector, position, round_off }

pub const most_pieces = 1000

// In square millimeters.
pub const small_area = 100

// A piece is measured in whole micrometers, so that sliding and turning it are exact.
pub const micrometers = 1000

pub fn in_millimeters(point: Point) -> Vector { position(point) / F64(micrometers) }

// The shape of a piece, face up. Whole tiles that lie the same way share one.
pub data Cutout {
  role: Role,
  is_whole: Bool,
  // It runs clockwise, and its bounding box is from (0, 0) to `size`.
  outline: List<Point>,
  size: Point,
  area: F64,
  clearing: Clearing,
  // How the pattern has turned or flipped its tile, and where that pair's origin is, in
  // millimeters.
  pose: Motion,
  origin: Vector,
  // If it has taken in other pieces, this is the part that was its own, and that has its details.
  body: List<Point>? = none,
}

pub fn Cutout.is_mirrored(self) -> Bool { @pose.flips() }

pub fn Cutout.is_small(self) -> Bool { is_small_area(@area) }

// The allowance is for rounding, which could make a square of just 10 mm small.
pub fn is_small_area(area: F64) -> Bool { area < F64(small_area) - 1e-7 }

// `cutout` is an index, and `at` is measured from the panel's top left corner.
pub data Piece { cutout: Size, at: Point }

// The pieces are in the order that they're numbered in. `scale` is in millimeters to a unit of the
// pattern. `joined` counts the small pieces that have become parts of these.
pub data Cutting { scale: F64, cutouts: List<Cutout>, pieces: List<Piece>, joined: Int = 0 }

pub fn Cutting.cutout(self, piece: Size) -> read Cutout { @cutouts[@pieces[piece].cutout] }

pub fn Cutting.sizes(self) -> List<Point> { @pieces.map(piece => @cutouts[piece.cutout].size) }

pub fn Cutting.small_count(self) -> Int {
  @pieces.count(piece => @cutouts[piece.cutout].is_small())
}

fn scale(floor: Floor, panel: Panel) -> F64 {
  corners = floor.plan().corners
  lengths = List.filled_by(corners.size, i => {
    to_page(floor, chord(corners, i).from).distance_to(to_page(floor, chord(corners, i).to))
  })

  F64(panel.tile_size) / (lengths.min() else panic("a tile has corners"))
}

// Tiles are trimmed on a fine, upright grid, which has every point of the floor's own. It has the
// border too, wherever that can meet such a point, and is otherwise within 0.0003 mm of it.
data Grid { floor: Floor, steps: Int, border: Frame, step: Vector }

fn Grid.new(floor: Floor, panel: Panel) -> Grid {
  // The corner of one cell of the floor's grid, once that's upright.
  slant = if floor.plan().is_slanted { to_page(floor, Point(0, 1)) } else { Vector(1.0, 1.0) }
  step = slant * scale(floor, panel) / F64(panel.tile_size)
  shown = window(panel)
  [low, high] = [shown.low, shown.high].map(
    at => Point(round_off(at.x / step.x), round_off(at.y / step.y))
  ) else panic("there are two")
  Grid {
    floor,
    steps: panel.tile_size,
    border: Frame { low, high },
    step: Vector(F64(panel.width) / F64(high.x - low.x), F64(panel.height) / F64(high.y - low.y)),
  }
}

// Where the panel is, in millimeters from the pattern's origin.
fn window(panel: Panel) -> Bounds {
  middle = -Vector(F64(panel.shift_right), F64(panel.shift_down))
  half = Vector(F64(panel.width), F64(panel.height)) / 2.0
  Bounds { low: middle - half, high: middle + half }
}

fn Grid.point(self, point: Point) -> Point {
  across = if @floor.plan().is_slanted { 2 * point.x + point.y } else { point.x }
  Point(across * @steps, point.y * @steps)
}

fn Grid.millimeters(self, steps: Vector) -> Vector { Vector(steps.x * @step.x, steps.y * @step.y) }

fn Grid.micrometers(self, steps: Vector) -> Point {
  at = @millimeters(steps) * F64(micrometers)
  Point(round_off(at.x), round_off(at.y))
}

// One creature in one pose, on the fine grid.
data Stencil { role: Role, pose: Motion, outline: List<Segment>, box: Frame, pins: List<Point> }

fn Grid.stencil(self, tiling: Tiling, role: Role, pose: Motion) -> Stencil {
  var points = ring(tiling, role).map(point => @point(pose.move(point)))
  if pose.flips() { points.reverse() }
  plan = @floor.plan()
  corners = if role == :first { plan.corners } else { plan.partner_corners }
  Stencil {
    role,
    pose,
    outline: segments(points + [points[0]]),
    box: Frame.around(points),
    pins: corners.map(corner => @point(pose.move(corner))),
  }
}

// `corner` is the top left of the part's bounding box.
fn Grid.cutout(
  self,
  role: Role,
  pose: Motion,
  part: [Vector],
  corner: Vector,
  is_whole: Bool,
) -> Cutout {
  outline = part.map(at => @micrometers(at - corner))
  var double_area = 0.0
  for i in 1..part.size {
    (from, to) = (part[i - 1] - part[0], part[i] - part[0])
    double_area += from.x * to.y - to.x * from.y
  }

  Cutout {
    role,
    is_whole,
    size: Frame.around(outline).high,
    clearing: clearing_in(outline.map(in_millimeters)),
    outline,
    area: double_area / 2.0 * @step.x * @step.y,
    pose,
    origin: -@millimeters(corner),
  }
}

// None if there would be too many pieces, before any is joined.
pub fn cut_up(tiling: Tiling, panel: Panel) -> Cutting? {
  claim if result is some(cutting) {
    cutting.joined >= 0 and cutting.pieces.size + cutting.joined <= 1000
  }

  claim if not panel.joins_small and result is some(cutting) { cutting.joined == 0 }

  (floor, grid) = (tiling.floor, Grid(tiling.floor, panel))
  stencils = floor.plan().pairs.flat_map(pair => {
    Role.all.map(role => grid.stencil(tiling, role, pose_of(pair)))
  })

  // A whole tile's cutout has the same index as its stencil.
  var cutouts = stencils.map(stencil => {
    part = stencil.outline.map(segment => position(segment.from))
    grid.cutout(stencil.role, stencil.pose, part, position(stencil.box.low), true)
  })

  tiles = grid.tiles(tiling, panel, stencils)
  var pieces = List<Piece>()
  for (index, slide) in tiles {
    // It's quicker to slide the border back than to slide the tile.
    (stencil, border) = (stencils[index], grid.border.shifted(-slide.x, -slide.y))
    if border.holds(stencil.box) {
      at = grid.micrometers(position(stencil.box.low) - position(border.low))
      pieces.push(Piece { cutout: index, at })
    } else if border.is_entered_by(stencil.box.low, stencil.box.high) {
      for part in parts(stencil.outline, border) {
        corner = Bounds.around(part).low
        pieces.push(Piece {
          cutout: cutouts.size,
          at: grid.micrometers(corner - position(border.low)),
        })

        cutouts.push(grid.cutout(stencil.role, stencil.pose, part, corner, false))
      }
    }

    if pieces.size > most_pieces { return none }
  }

  apart = Cutting { scale: scale(floor, panel), cutouts, pieces }
  if not panel.joins_small or apart.small_count() == 0 { return apart }
  shapes = tiles.flat_map(((index, slide)) => grid.shapes(stencils[index], slide))
  border = Bounds { low: position(grid.border.low), high: position(grid.border.high) }
  mosaic = Mosaic(shapes, border, grid.step)
  areas = apart.pieces.map(piece => apart.cutouts[piece.cutout].area)
  grid.joined(apart, mosaic, join_small(mosaic, areas))
}

// A tile's pieces again, but where they lie. Two tiles that share a segment then work out the very
// same numbers for where it crosses the border.
fn Grid.shapes(self, stencil: Stencil, slide: Point) -> List<Shape> {
  (motion, box) = (Motion { dx: slide.x, dy: slide.y }, stencil.box.shifted(slide.x, slide.y))
  pins = stencil.pins.map(pin => position(motion.move(pin)))
  if @border.holds(box) {
    return [Shape { outline: stencil.outline.map(it => position(motion.move(it.from))), pins }]
  }

  if not @border.is_entered_by(box.low, box.high) { return [] }
  slid = stencil.outline.map(segment => motion.move_segment(segment))
  parts(slid, @border).map(outline => Shape { outline, pins })
}

spec fn is_alone(hosts: [Size], piece: Int) -> Bool {
  every other, host in hosts { (host == piece) == (other == piece) }
}

fn Grid.joined(self, apart: Cutting, mosaic: Mosaic, joining: Joining) -> Cutting {
  // A piece that neither joins another nor takes one in keeps its shape and its place.
  claim every i, piece in apart.pieces {
    if is_alone(joining.hosts, i) { result.pieces.has(piece) }
  }

  claim every i, cutout in apart.cutouts { identical(result.cutouts[i], cutout) }

  var cutouts = copy apart.cutouts, pieces = List<Piece>()

  // Whole tiles that are joined in the same way share a cutout too. Each is kept with the way from
  // its host's first point to its corner.
  var made = Map<List<(Size, Point)>, (Size, Vector)>()
  for host, piece in apart.pieces {
    if joining.hosts[host] != host { continue }
    guests = joining.guests_of(host)
    if guests.is_empty() {
      pieces.push(piece)
      continue
    }

    body = mosaic.shapes[host].outline
    layout = ([Size(host)] + guests).map(part => {
      (apart.pieces[part].cutout, @micrometers(mosaic.shapes[part].outline[0] - body[0]))
    })

    if not made.has(layout) {
      outline = mosaic.outline(joining.rings[host])
      made[layout] = (cutouts.size, Bounds.around(outline).low - body[0])
      cutouts.push(@enlarged(apart.cutout(host), body, outline))
    }

    (cutout, to_corner) = made.get(layout) else panic("it has been made")
    pieces.push(Piece { cutout, at: @micrometers(body[0] + to_corner - position(@border.low)) })
  }

  Cutting { scale: apart.scale, cutouts, joined: apart.pieces.size - pieces.size, pieces }
}

// A cutout that lay at `body`, and now runs on to `outline`.
fn Grid.enlarged(self, own: Cutout, body: [Vector], outline: [Vector]) -> Cutout {
  corner = Bounds.around(outline).low
  Cutout {
    ..@cutout(own.role, own.pose, outline, corner, false),
    origin: own.origin + @millimeters(Bounds.around(body).low - corner),
    body: body.map(at => @micrometers(at - corner)),
  }
}

fn pose_of(pair: Motion) -> Motion { Motion { ..pair, dx: 0, dy: 0 } }

// The tiles that may reach the panel, row by row. Each is a stencil's index and how far it's slid.
fn Grid.tiles(self, tiling: Tiling, panel: Panel, stencils: [Stencil]) -> List<(Size, Point)> {
  (shown, size) = (window(panel), scale(@floor, panel))
  var tiles = List<(Size, Point)>()
  for pair in pairs_over(tiling, Bounds { low: shown.low / size, high: shown.high / size }) {
    for index, stencil in stencils {
      if stencil.pose == pose_of(pair) { tiles.push((index, @point(Point(pair.dx, pair.dy)))) }
    }
  }

  // The sum of a tile's pins stands for its middle.
  tiles.sort_by(((index, slide)) => {
    pins = stencils[index].pins
    (pins.sum(pin => pin.y + slide.y), pins.sum(pin => pin.x + slide.x))
  })

  tiles
}
