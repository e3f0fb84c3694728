// A poster of the pattern, with its title underneath.
import ./design { Design }
import ./sheet { Label, Paper, Rule, Sheet, Window }
import ./svg
import ./vector { Bounds, Vector }

// About how many tiles fit across the poster.
pub type Density = Int where 3 <= it <= 16

const margin = 24.0
const footer = 74.0
const tile_width = 2100.0

pub fn poster(design: Design, paper: Paper, density: Density) -> Sheet {
  size = paper.poster
  frame = Bounds { low: Vector(margin, margin), high: size - Vector(margin, footer) }
  half = frame.size() * (F64(density) * tile_width / frame.size().x / 2.0)

  // A long title gets smaller letters, so that it fits even if they're all wide ones.
  title_size = min(22.0, frame.size().x / F64(design.title().char_count()))
  Sheet {
    size,
    picture: :window(Window { frame, area: Bounds { low: -half, high: half } }),
    rules: [Rule { path: svg.closed_path(frame.corners()), width: 0.8 }],
    labels: [
      Label {
        words: design.title(),
        at: Vector(size.x / 2.0, size.y - 38.0),
        size: title_size,
        is_centered: true,
      },
      Label {
        words: "Two creatures, one edge",
        at: Vector(size.x / 2.0, size.y - 23.0),
        size: 7.0,
        is_centered: true,
        is_italic: true,
      },
    ],
  }
}
