// What's drawn inside a creature. A detail is kept once, as it lies on the original pair, and so
// it appears in every creature of that kind.
import colors { Color }

import ./floor { Floor }
import ./geometry { Point }
import ./layout { placed }
import ./line
import ./motion { Motion }
import ./outline { contains, segments }
import ./svg
import ./vector { Vector }

pub table Ink | label: Str  | color: Color                 | opacity: F64 {
  black       | "Black"     | colors.rgb(0x1f, 0x22, 0x33) | 1.0
  white       | "White"     | colors.rgb(0xff, 0xfd, 0xf7) | 1.0
  gold        | "Gold"      | colors.rgb(0xf4, 0xb4, 0x3c) | 1.0
  coral       | "Coral"     | colors.rgb(0xe8, 0x69, 0x4f) | 1.0
  rose        | "Rose"      | colors.rgb(0xf0, 0xa8, 0xb4) | 1.0
  leaf        | "Leaf"      | colors.rgb(0x6f, 0xa8, 0x5a) | 1.0
  shade       | "Shadow"    | colors.rgb(0x1f, 0x22, 0x33) | 0.22
  light       | "Highlight" | colors.rgb(0xff, 0xfd, 0xf7) | 0.35
}

// These are in the order that they're painted in, so that a patch never hides a line or an eye.
pub type Shape = patch | line | eye

// An eye's first point is its middle, and its last is on its rim. The limit is far beyond any
// stroke, and only keeps a damaged file from overflowing the arithmetic.
pub data Detail { shape: Shape, ink: Ink, points: List<Point> }
  where points.size > 0 and points.all(point => point.is_within(100_000_000))

pub const line_width = 28.0

// An eye that's made with a click, and the smallest that's made with a drag.
const usual_eye = 120.0
const least_eye = 40.0

// One coat of one ink, which is all that a picture of a detail needs to know.
pub data Mark { path: Text, ink: Ink, is_filled: Bool = true }

pub fn marks(floor: Floor, details: [Detail]) -> List<Mark> {
  details.sorted_by(detail => Int(detail.shape)).flat_map(detail => detail.marks(floor))
}

fn Detail.marks(self, floor: Floor) -> List<Mark> {
  points = placed(floor, Motion {}, @points)
  match @shape {
    :patch => [Mark { path: svg.closed_path(points), ink: @ink }]
    :line => [Mark { path: svg.open_path(points) + "h0", ink: @ink, is_filled: false }]
    :eye => eye(points[0], eye_radius(points))
  }
}

fn eye_radius(points: [Vector]) -> F64 {
  if points.size == 1 {
    usual_eye
  } else {
    max(points[0].distance_to(points[points.size - 1]), least_eye)
  }
}

fn eye(middle: Vector, radius: F64) -> List<Mark> {
  [
    Mark { path: svg.circle(middle, radius), ink: :black },
    Mark { path: svg.circle(middle, radius * 0.85), ink: :white },
    Mark { path: svg.circle(middle, radius * 0.55), ink: :black },
    Mark { path: svg.circle(middle + Vector(0.2, -0.2) * radius, radius * 0.16), ink: :white },
  ]
}

// The index of the detail that's painted last at a point, or within `slack` of it.
pub fn topmost(floor: Floor, details: [Detail], point: Point, slack: F64) -> Size? {
  Shape.all.reversed()
    .filter_map(shape => {
      details.find_last_where(detail => detail.shape == shape and detail.is_at(floor, point, slack))
    })
    .first()
}

fn Detail.is_at(self, floor: Floor, point: Point, slack: F64) -> Bool {
  (points, at) = (placed(floor, Motion {}, @points), layout.to_page(floor, point))
  match @shape {
    :patch => contains(segments(@points + [@points[0]]), point) or line.distance(points, at) < slack
    :line => line.distance(points, at) < slack
    :eye => points[0].distance_to(at) < max(eye_radius(points), slack)
  }
}
