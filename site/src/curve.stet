// A short way to write a smooth line by hand, for the designs that come with the page.
import ./line
import ./vector { Vector }

pub data Knot { at: Vector, is_sharp: Bool = false }

// Reads knots such as "0,0 40,-12! 80,0". They're in tens of units, and "!" marks a sharp one.
pub fn knots(text: Str) -> List<Knot> {
  text.words().list().map(word => knot(word) else panic("{word} isn't a knot"))
}

fn knot(word: Str) -> Knot? {
  (x, y) = (word.strip_suffix("!") else word).cut(',')
  Knot {
    at: Vector(try x.to_float(), try (try y).to_float()) * 10.0,
    is_sharp: word.ends_with("!"),
  }
}

const steps = 10

// A line through all of the knots, made of cubic Bézier curves.
pub fn through(knots: [Knot]) -> List<Vector> {
  var points: List<Vector> = [knots[0].at]
  for i in 1..knots.size {
    (from, to) = (knots[i - 1].at, knots[i].at)
    pull = from.distance_to(to) / 3.0
    controls = [from, from + heading(knots, i - 1) * pull, to - heading(knots, i) * pull, to]
    for step in 1..=steps { points.push(bezier(controls, F64(step) / F64(steps))) }
  }

  line.simplified(points, 1.5)
}

fn heading(knots: [Knot], index: Size) -> Vector {
  if index == 0 or index == knots.size - 1 or knots[index].is_sharp { return Vector(0.0, 0.0) }
  across = knots[index + 1].at - knots[index - 1].at
  across / across.length()
}

fn bezier(controls: [Vector], share: F64) -> Vector {
  if controls.size == 1 { return controls[0] }
  bezier(controls[..controls.size - 1], share).toward(bezier(controls[1..], share), share)
}

expect through(knots("0,0 4,-3! 8,0")) == [Vector(0.0, 0.0), Vector(40.0, -30.0), Vector(80.0, 0.0)]
expect through(knots("0,0 40,-30 80,0")).size > 6
