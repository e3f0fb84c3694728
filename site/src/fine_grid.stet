// Tiles are trimmed on a fine, upright grid, which has every point of the floor's own. It has the
// panel's border too, wherever that can meet such a point, and is otherwise within 0.0003 mm of it.
import ./clearing { clearing_in }
import ./cutting { Cutout, in_millimeters, micrometers }
import ./floor { Floor, chord }
import ./frame { Frame }
import ./geometry { Point }
import ./layout { to_page }
import ./motion { Motion }
import ./panel { Panel }
import ./tiling { Role }
import ./vector { Bounds, Vector, round_off }

pub type FineGrid {
  floor: Floor,
  // How many steps of this grid there are to one of the floor's, and a step in millimeters.
  steps: Int,
  pub readonly step: Vector,
  // Millimeters to a unit of the pattern.
  pub readonly scale: F64,
  // Where the panel is, on this grid and in the pattern's units.
  pub readonly border: Frame,
  pub readonly area: Bounds,
}

pub fn FineGrid.new(floor: Floor, panel: Panel) -> FineGrid {
  (scale, shown) = (F64(panel.tile_size) / least_pin_distance(floor), window(panel))

  // The corner of one cell of the floor's grid, once that's upright.
  slant = if floor.scheme().is_slanted { to_page(floor, Point(0, 1)) } else { Vector(1.0, 1.0) }
  step = slant * scale / F64(panel.tile_size)
  low = Point(round_off(shown.low.x / step.x), round_off(shown.low.y / step.y))
  high = Point(round_off(shown.high.x / step.x), round_off(shown.high.y / step.y))
  FineGrid {
    floor,
    steps: panel.tile_size,
    step: Vector(F64(panel.width) / F64(high.x - low.x), F64(panel.height) / F64(high.y - low.y)),
    scale,
    border: Frame { low, high },
    area: Bounds { low: shown.low / scale, high: shown.high / scale },
  }
}

fn least_pin_distance(floor: Floor) -> F64 {
  corners = floor.scheme().corners
  lengths = List.filled_by(corners.size, i => {
    to_page(floor, chord(corners, i).from).distance_to(to_page(floor, chord(corners, i).to))
  })

  lengths.min() else panic("a tile has corners")
}

// Where the panel is, in millimeters from the pattern's origin.
fn window(panel: Panel) -> Bounds {
  middle = -Vector(F64(panel.shift_right), F64(panel.shift_down))
  half = Vector(F64(panel.width), F64(panel.height)) / 2.0
  Bounds { low: middle - half, high: middle + half }
}

// Where a point of the floor's grid is on this one.
pub fn FineGrid.point(self, point: Point) -> Point {
  across = if @floor.scheme().is_slanted { 2 * point.x + point.y } else { point.x }
  Point(across * @steps, point.y * @steps)
}

pub fn FineGrid.millimeters(self, steps: Vector) -> Vector {
  Vector(steps.x * @step.x, steps.y * @step.y)
}

pub fn FineGrid.micrometers(self, steps: Vector) -> Point {
  at = @millimeters(steps) * F64(micrometers)
  Point(round_off(at.x), round_off(at.y))
}

// `corner` is the top left of the part's bounding box.
pub fn FineGrid.cutout(
  self,
  role: Role,
  pose: Motion,
  part: [Vector],
  corner: Vector,
  is_whole: Bool,
) -> Cutout {
  outline = part.map(at => @micrometers(at - corner))
  var double_area = 0.0
  for i in 1..part.size {
    (from, to) = (part[i - 1] - part[0], part[i] - part[0])
    double_area += from.x * to.y - to.x * from.y
  }

  Cutout {
    role,
    is_whole,
    size: Frame.around(outline).high,
    clearing: clearing_in(outline.map(in_millimeters)),
    outline,
    area: double_area / 2.0 * @step.x * @step.y,
    pose,
    origin: -@millimeters(corner),
  }
}
