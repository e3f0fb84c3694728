// Cuts a panel into its pieces.
import ./cutting { Cutting, Piece }
import ./fine_grid { FineGrid }
import ./frame { Frame }
import ./geometry { Point, Segment }
import ./joining { join_small }
import ./layout { pairs_over, ring }
import ./mosaic { Footprint }
import ./motion { Motion }
import ./outline { segments }
import ./panel { Panel }
import ./tiling { Role, Tiling }
import ./trim { Vertex }
import ./vector { Bounds, position }

pub const most_pieces = 1000

// None if there would be too many pieces, before any is joined.
pub fn cut_up(tiling: Tiling, panel: Panel) -> Cutting? {
  claim if result is some(cutting) {
    cutting.joined >= 0 and cutting.pieces.size + cutting.joined <= 1000
  }

  claim if not panel.joins_small and result is some(cutting) { cutting.joined == 0 }

  grid = FineGrid(tiling.floor, panel)
  stencils = tiling.floor.scheme().pairs.flat_map(pair => {
    Role.all.map(role => Stencil(grid, tiling, role, pose_of(pair)))
  })

  parts = try parts_inside(grid, stencils, tiles_over(grid, tiling, stencils))
  apart = measured(grid, stencils, parts)
  if not panel.joins_small or apart.small_count() == 0 { return apart }
  join_small(apart, grid, parts.map(part => part.footprint(stencils[part.tile.stencil])))
}

// One creature in one pose, on the fine grid.
data Stencil { role: Role, pose: Motion, outline: List<Segment>, box: Frame, pins: List<Point> }

fn Stencil.new(grid: FineGrid, tiling: Tiling, role: Role, pose: Motion) -> Stencil {
  var points = ring(tiling, role).map(point => grid.point(pose.move(point)))
  if pose.flips() { points.reverse() }
  scheme = tiling.floor.scheme()
  corners = if role == :first { scheme.corners } else { scheme.partner_corners }
  Stencil {
    role,
    pose,
    outline: segments(points + [points[0]]),
    box: Frame.around(points),
    pins: corners.map(corner => grid.point(pose.move(corner))),
  }
}

fn pose_of(pair: Motion) -> Motion { Motion { ..pair, dx: 0, dy: 0 } }

// One tile of the pattern: the index of its stencil, and how far that's slid.
data Placing { stencil: Size, slide: Point }

// The tiles that may reach the panel, row by row.
fn tiles_over(grid: FineGrid, tiling: Tiling, stencils: [Stencil]) -> List<Placing> {
  var tiles = List<Placing>()
  for pair in pairs_over(tiling, grid.area) {
    slide = grid.point(Point(pair.dx, pair.dy))
    for index, stencil in stencils {
      if stencil.pose == pose_of(pair) { tiles.push(Placing { stencil: index, slide }) }
    }
  }

  // The sum of a tile's pins stands for its middle.
  tiles.sort_by(tile => {
    pins = stencils[tile.stencil].pins
    (pins.sum(pin => pin.y + tile.slide.y), pins.sum(pin => pin.x + tile.slide.x))
  })

  tiles
}

// The panel's border, as a tile's stencil meets it. It's quicker to slide the border back than to
// slide the stencil.
fn Placing.border(self, grid: FineGrid) -> Frame { grid.border.shifted(-@slide.x, -@slide.y) }

// What one piece is of its tile. `trimmed` is its outline on the stencil, or none if it's whole.
data Part { tile: Placing, trimmed: List<Vertex>? }

// None if there are too many.
fn parts_inside(grid: FineGrid, stencils: [Stencil], tiles: [Placing]) -> List<Part>? {
  var parts = List<Part>()
  for tile in tiles {
    (stencil, border) = (stencils[tile.stencil], tile.border(grid))
    if border.holds(stencil.box) {
      parts.push(Part { tile, trimmed: none })
    } else if border.is_entered_by(stencil.box.low, stencil.box.high) {
      for trimmed in trim.parts(stencil.outline, border) { parts.push(Part { tile, trimmed }) }
    }

    if parts.size > most_pieces { return none }
  }

  parts
}

// Makes a piece of each part, in order.
fn measured(grid: FineGrid, stencils: [Stencil], parts: [Part]) -> Cutting {
  // A whole tile's cutout has the same index as its stencil.
  var cutouts = stencils.map(stencil => {
    outline = stencil.outline.map(segment => position(segment.from))
    grid.cutout(stencil.role, stencil.pose, outline, position(stencil.box.low), true)
  })

  var pieces = List<Piece>()
  for part in parts {
    (stencil, origin) = (stencils[part.tile.stencil], position(part.tile.border(grid).low))
    if part.trimmed is some(trimmed) {
      outline = trimmed.map(vertex => vertex.position())
      corner = Bounds.around(outline).low
      pieces.push(Piece { cutout: cutouts.size, at: grid.micrometers(corner - origin) })
      cutouts.push(grid.cutout(stencil.role, stencil.pose, outline, corner, false))
    } else {
      corner = position(stencil.box.low)
      pieces.push(Piece { cutout: part.tile.stencil, at: grid.micrometers(corner - origin) })
    }
  }

  Cutting { scale: grid.scale, cutouts, pieces }
}

// Where it lies on the grid.
fn Part.footprint(self, stencil: Stencil) -> Footprint {
  motion = Motion { dx: @tile.slide.x, dy: @tile.slide.y }
  outline = if @trimmed is some(trimmed) {
    trimmed.map(vertex => vertex.position(slide: @tile.slide))
  } else {
    stencil.outline.map(segment => position(motion.move(segment.from)))
  }

  Footprint { outline, pins: stencil.pins.map(pin => position(motion.move(pin))) }
}
