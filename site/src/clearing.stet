// Finds room inside a piece for its number. Lengths are in millimeters.
import ./line
import ./vector { Bounds, Vector }

// A circle that's inside a piece.
pub data Clearing { middle: Vector, radius: F64 }

// These go from the middle outward, so that a tie is won by the more central.
const shares = [0.5, 0.4, 0.6, 0.3, 0.7, 0.18, 0.82, 0.07, 0.93]

// It tries the middle of the longest stretch of each of a few lines, across and down.
pub fn clearing_in(ring: [Vector]) -> Clearing {
  (bounds, border) = (Bounds.around(ring), ring.list() + [ring[0]])
  sideways = border.map(swapped)
  var best = Clearing { middle: bounds.middle(), radius: 0.0 }
  for share in shares {
    through = bounds.low.toward(bounds.high, share)
    for found in [widest(border, through.y), widest(sideways, through.x).map(swapped)] {
      middle = found else continue
      radius = line.distance(border, middle)
      if radius > 1.02 * best.radius { best = Clearing { middle, radius } }
    }
  }

  best
}

fn swapped(at: Vector) -> Vector { Vector(at.y, at.x) }

fn widest(border: [Vector], y: F64) -> Vector? {
  var crossings = List<F64>()
  for i in 1..border.size {
    (from, to) = (border[i - 1], border[i])
    if (from.y > y) != (to.y > y) {
      crossings.push(from.toward(to, (y - from.y) / (to.y - from.y)).x)
    }
  }

  crossings.sort()
  stretches = List.filled_by(crossings.size / 2, i => (crossings[2 * i], crossings[2 * i + 1]))
  (left, right) = try stretches.max_by(((from, to)) => to - from)
  Vector((left + right) / 2.0, y)
}

// A digit's width and height at a size of 1, in the widest typeface that's likely.
const digit = Vector(0.64, 0.76)

// No smaller number is put inside a piece, since it couldn't be read.
pub const least_size = 2.0

pub fn number_box(number: Int) -> Vector { Vector(digit.x * F64("{number}".size), digit.y) }

// The largest size that a number can have here, whichever way the piece is turned.
pub fn Clearing.size_for(self, number: Int) -> F64 { 1.9 * @radius / number_box(number).length() }
