// One sheet with both creatures at the same scale, to cut out or to send to a cutting machine.
import ./design { Design }
import ./edge { points }
import ./geometry { Point }
import ./layout { extent, placed, ring, to_grid }
import ./line
import ./motion { Motion }
import ./outline { contains }
import ./sheet { Figure, Label, Laid, Paper, Rule, Sheet, ruler, ruler_length }
import ./svg
import ./tiling { Role, Tiling }
import ./vector { Bounds, Vector }

const margin = 15.0
const header = 32.0
const footer = 26.0
const name_room = 11.0
const letter_size = 4.0
const small_print = 3.6

pub fn templates(design: Design, paper: Paper) -> Sheet {
  (tiling, both) = (design.tiling, figures(design.tiling, paper.page))
  bottom = paper.page.y - margin
  notes: List<Label> = [
    Label { words: "Cutting templates", at: Vector(margin, 19.0), size: 7.0 },
    Label { words: instructions(tiling), at: Vector(margin, 26.0), size: small_print },
    Label {
      words: "This is {ruler_length} mm at full size. The pieces fit if both are printed alike.",
      at: Vector(margin + ruler_length + 4.0, bottom),
      size: small_print,
    },
  ]

  Sheet {
    size: paper.page,
    picture: :figures(both),
    outlines: Map.of(both, figure => (Int(figure.role), outline_of(tiling, figure))),
    cuts: both.map(figure => Laid { outline: Int(figure.role) }),
    rules: both.map(figure => corner_dots(tiling, figure)) + [ruler(Vector(margin, bottom))],
    labels: notes + both.flat_map(figure => [name(design, figure)] + letters(tiling, figure)),
  }
}

// The first creature goes above the second, and they're as large as the page allows.
fn figures(tiling: Tiling, page: Vector) -> List<Figure> {
  sizes = Role.all.map(role => extent(tiling, role).size())
  room = page - Vector(2.0 * margin, header + footer + 2.0 * name_room)
  scale = min(room.x / max(sizes[0].x, sizes[1].x), room.y / (sizes[0].y + sizes[1].y))
  Role.all.map(role => {
    top = header + name_room + if role == :first { 0.0 } else { sizes[0].y * scale + name_room }
    bounds = extent(tiling, role)
    origin = Vector(page.x / 2.0, top) - Vector(bounds.middle().x, bounds.low.y) * scale
    Figure { role, scale, origin }
  })
}

fn outline_of(tiling: Tiling, figure: Figure) -> List<Vector> {
  outline = placed(tiling.floor, Motion {}, ring(tiling, figure.role))
  outline.map(at => figure.origin + at * figure.scale)
}

fn instructions(tiling: Tiling) -> Text {
  needs_flips = tiling.floor.scheme().pairs.any(pair => pair.flips())
  "Cut as many of one as of the other, and join edges with the same letter."
    + if needs_flips { " Turn half of each over." } else { "" }
}

fn name(design: Design, figure: Figure) -> Label {
  at = Vector(margin, Bounds.around(outline_of(design.tiling, figure)).low.y - 2.0)
  Label { words: design.name(figure.role), at, size: 5.0, is_italic: true }
}

fn corner_dots(tiling: Tiling, figure: Figure) -> Rule {
  corners = placed(tiling.floor, Motion {}, sides(tiling, figure.role).map(((_, path)) => path[0]))
  Rule { path: svg.dots(corners.map(at => figure.origin + at * figure.scale)), width: 1.4 }
}

// Each side of a creature, with the number of the edge that it's a copy of.
fn sides(tiling: Tiling, role: Role) -> List<(Int, List<Point>)> {
  List.filled_by(tiling.edges.size, i => match role {
    :first => (i, points(tiling.edges[i]))
    :second => (Int(tiling.floor.scheme().ties[i].edge), points(tiling.sides[i]))
  })
}

fn letters(tiling: Tiling, figure: Figure) -> List<Label> {
  sides(tiling, figure.role).map(((edge, path)) => {
    side = placed(tiling.floor, Motion {}, path)
    middle = figure.origin
      + room_beside(tiling, figure.role, side, letter_size / figure.scale) * figure.scale
    at = middle + Vector(0.0, 0.35 * letter_size)
    Label { words: "{Char('A' + u8(edge))}", at, size: letter_size, is_centered: true }
  })
}

// A position that's `gap` inside a side, near its middle but clear of the rest of the outline.
fn room_beside(tiling: Tiling, role: Role, side: [Vector], gap: F64) -> Vector {
  outline = tiling.outline(role)
  border = placed(tiling.floor, Motion {}, points(outline))
  steps = line.subdivided(side, gap)
  choices = List.filled_by(steps.size - 1, i => {
    along = steps[i + 1] - steps[i]
    at = steps[i].toward(steps[i + 1], 0.5) + Vector(-along.y, along.x) * (gap / along.length())
    is_clear =
      contains(outline, to_grid(tiling.floor, at)) and line.distance(border, at) > 0.9 * gap
    (not is_clear, (2 * i + 2 - steps.size).abs(), at)
  })

  best = choices.min_by(((is_cramped, from_middle, _)) => (is_cramped, from_middle))
  best?.2 else panic("a side has a length")
}
