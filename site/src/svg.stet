// Shapes and motions as SVG spells them, for both the page and the files that it saves.
import codec
import colors { Color }

import ./floor { Floor }
import ./geometry { Point }
import ./layout { placed, ring }
import ./motion { Motion }
import ./tiling { Role, Tiling }
import ./vector { Bounds, Vector }

pub const dark: Literal = "#1f2233"
pub const outline_width = 22.0

pub fn open_path(points: [Vector], places: Size = 1) -> Text {
  "M" + points.map(point => "{point.x.to_fixed(places)},{point.y.to_fixed(places)}").join(" ")
}

pub fn closed_path(points: [Vector], places: Size = 1) -> Text {
  open_path(points, places: places) + "Z"
}

// Each point is a line of no length, which a round cap turns into a dot.
pub fn dots(points: [Vector]) -> Text { points.map(point => open_path([point]) + "h0").join("") }

pub fn circle(middle: Vector, radius: F64) -> Text {
  (r, across) = (radius.to_fixed(1), (2.0 * radius).to_fixed(1))
  open_path([middle - Vector(radius, 0.0)]) + "a{r},{r} 0 1 0 {across},0a{r},{r} 0 1 0 -{across},0Z"
}

pub fn rounded(box: Bounds, radius: F64) -> Text {
  (r, straight) = (radius.to_fixed(2), box.size() - 2.0 * radius)
  (across, down, arc) =
    (straight.x.abs().to_fixed(2), straight.y.abs().to_fixed(2), "a{r},{r} 0 0 1 ")
  open_path([box.low + Vector(radius, 0.0)], places: 2)
    + "h{across}{arc}{r},{r}v{down}{arc}-{r},{r}h-{across}{arc}-{r},-{r}v-{down}{arc}{r},-{r}Z"
}

pub fn outline_path(tiling: Tiling, role: Role) -> Text {
  closed_path(placed(tiling.floor, Motion {}, ring(tiling, role)))
}

// As "#rrggbb", which a color field needs, and which every drawing program can read.
pub fn hex(color: Color) -> Text { "#" + codec.hex([color.red(), color.green(), color.blue()]) }

pub fn view_box(bounds: Bounds) -> Text {
  [bounds.low.x, bounds.low.y, bounds.size().x, bounds.size().y].map(n => n.to_fixed(1)).join(" ")
}

// What a motion of the grid does on the page.
pub fn transform(floor: Floor, motion: Motion) -> Text {
  // On a slanted grid, (-1, 2) is straight down, though it's longer than one unit.
  down = if floor.scheme().is_slanted { Point(-1, 2) } else { Point(0, 1) }
  moved = placed(floor, motion, [Point(0, 0), Point(1, 0), down])
  (origin, x, y) = (moved[0], moved[1] - moved[0], moved[2] - moved[0])
  numbers = [x.x, x.y, y.x / y.length(), y.y / y.length(), origin.x, origin.y]
  "matrix({numbers.map(number => number.to_fixed(6)).join(" ")})"
}

expect transform(:flip, Motion { xx: -1, dy: 3000 })
  == "matrix(-1.000000 0.000000 0.000000 1.000000 0.000000 3000.000000)"

expect transform(:third_turn, Motion { xx: -1, xy: -1, yx: 1, yy: 0, dy: 1000 })
  == "matrix(-0.500000 0.866025 -0.866025 -0.500000 500.000000 866.025404)"
