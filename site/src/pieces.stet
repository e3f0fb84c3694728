// Cuts a panel into its pieces.
import ./cutting { Cutting, Piece }
import ./fine_grid { FineGrid }
import ./frame { Frame }
import ./geometry { Point, Segment }
import ./joining { join_small }
import ./layout { pairs_over, ring }
import ./mosaic { Shape }
import ./motion { Motion }
import ./outline { segments }
import ./panel { Panel }
import ./tiling { Role, Tiling }
import ./trim { parts }
import ./vector { Bounds, position }

pub const most_pieces = 1000

// One creature in one pose, on the fine grid.
data Stencil { role: Role, pose: Motion, outline: List<Segment>, box: Frame, pins: List<Point> }

fn Stencil.new(grid: FineGrid, tiling: Tiling, role: Role, pose: Motion) -> Stencil {
  var points = ring(tiling, role).map(point => grid.point(pose.move(point)))
  if pose.flips() { points.reverse() }
  plan = tiling.floor.plan()
  corners = if role == :first { plan.corners } else { plan.partner_corners }
  Stencil {
    role,
    pose,
    outline: segments(points + [points[0]]),
    box: Frame.around(points),
    pins: corners.map(corner => grid.point(pose.move(corner))),
  }
}

// None if there would be too many pieces, before any is joined.
pub fn cut_up(tiling: Tiling, panel: Panel) -> Cutting? {
  claim if result is some(cutting) {
    cutting.joined >= 0 and cutting.pieces.size + cutting.joined <= 1000
  }

  claim if not panel.joins_small and result is some(cutting) { cutting.joined == 0 }

  (floor, grid) = (tiling.floor, FineGrid(tiling.floor, panel))
  stencils = floor.plan().pairs.flat_map(pair => {
    Role.all.map(role => Stencil(grid, tiling, role, pose_of(pair)))
  })

  // A whole tile's cutout has the same index as its stencil.
  var cutouts = stencils.map(stencil => {
    part = stencil.outline.map(segment => position(segment.from))
    grid.cutout(stencil.role, stencil.pose, part, position(stencil.box.low), true)
  })

  tiles = tiles_over(grid, tiling, stencils)
  var pieces = List<Piece>()
  for (index, slide) in tiles {
    // It's quicker to slide the border back than to slide the tile.
    (stencil, border) = (stencils[index], grid.border.shifted(-slide.x, -slide.y))
    if border.holds(stencil.box) {
      at = grid.micrometers(position(stencil.box.low) - position(border.low))
      pieces.push(Piece { cutout: index, at })
    } else if border.is_entered_by(stencil.box.low, stencil.box.high) {
      for part in parts(stencil.outline, border) {
        corner = Bounds.around(part).low
        pieces.push(Piece {
          cutout: cutouts.size,
          at: grid.micrometers(corner - position(border.low)),
        })

        cutouts.push(grid.cutout(stencil.role, stencil.pose, part, corner, false))
      }
    }

    if pieces.size > most_pieces { return none }
  }

  apart = Cutting { scale: grid.scale, cutouts, pieces }
  if not panel.joins_small or apart.small_count() == 0 { return apart }
  join_small(
    apart,
    grid,
    tiles.flat_map(((index, slide)) => shapes_of(grid, stencils[index], slide)),
  )
}

// A tile's pieces again, but where they lie. Two tiles that share a segment then work out the very
// same numbers for where it crosses the border.
fn shapes_of(grid: FineGrid, stencil: Stencil, slide: Point) -> List<Shape> {
  (motion, box) = (Motion { dx: slide.x, dy: slide.y }, stencil.box.shifted(slide.x, slide.y))
  pins = stencil.pins.map(pin => position(motion.move(pin)))
  if grid.border.holds(box) {
    return [Shape { outline: stencil.outline.map(it => position(motion.move(it.from))), pins }]
  }

  if not grid.border.is_entered_by(box.low, box.high) { return [] }
  slid = stencil.outline.map(segment => motion.move_segment(segment))
  parts(slid, grid.border).map(outline => Shape { outline, pins })
}

fn pose_of(pair: Motion) -> Motion { Motion { ..pair, dx: 0, dy: 0 } }

// The tiles that may reach the panel, row by row. Each is a stencil's index and how far it's slid.
fn tiles_over(grid: FineGrid, tiling: Tiling, stencils: [Stencil]) -> List<(Size, Point)> {
  var tiles = List<(Size, Point)>()
  for pair in pairs_over(tiling, grid.area) {
    for index, stencil in stencils {
      if stencil.pose == pose_of(pair) { tiles.push((index, grid.point(Point(pair.dx, pair.dy)))) }
    }
  }

  // The sum of a tile's pins stands for its middle.
  tiles.sort_by(((index, slide)) => {
    pins = stencils[index].pins
    (pins.sum(pin => pin.y + slide.y), pins.sum(pin => pin.x + slide.x))
  })

  tiles
}
