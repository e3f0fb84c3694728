// Splices a stroke into the edge that it starts and ends on. `reach` is how near counts as "on".
import ./layout { pins_over }
import ./line { Spot }
import ./seam { Collision, Seam, seams_near }
import ./tiling { Tiling }
import ./vector { Bounds, Vector }

// The ways in which a stroke can fail to say which stretch of which edge it replaces.
pub type Miss = too_short | starts_off_edge | ends_off_edge | ends_on_another_edge

// People start a little before an edge and carry on a little past it. This is how much of each end
// of a stroke may be trimmed off for that, in reaches.
const overshoot = 3.0

// Where one end of a stroke joins a seam, and how many of its points are trimmed off there.
data Landing { spot: Spot, trimmed: Size, cost: F64 }

// The part of a stroke that goes into a seam, from `start` to `end`, in the seam's own direction.
pub data Fit { seam: Seam, start: Spot, middle: List<Vector>, end: Spot, cost: F64 }

// A stroke that runs through a pin carries on along the next edge. It's taken or refused whole.
pub fn splice(tiling: Tiling, stroke: [Vector], reach: F64) -> Tiling fails Miss | Collision {
  parts = cut_at_pins(tiling, stroke, reach)
  if parts.size == 1 or not parts.all(part => try_fit(tiling, part, reach) is not none) {
    return fit(tiling, stroke, reach).apply(tiling)
  }

  var spliced = copy tiling
  for part in parts { spliced = fit(spliced, part, reach).apply(spliced) }
  spliced
}

fn cut_at_pins(tiling: Tiling, stroke: [Vector], reach: F64) -> List<List<Vector>> {
  passes = pins_passed(tiling, stroke, reach)

  // A stroke that's all on one edge may brush past that edge's own pins, as a curled tail does.
  own_pins = try_fit(tiling, stroke, reach)?.seam.pins() else []
  if passes.all(pass => own_pins.has(pass.at)) { return [stroke] }

  var parts = List<List<Vector>>(), from = Spot { index: 0, at: stroke[0], along: 0.0 }
  for pass in passes {
    parts.push([from.at] + stroke[from.index + 1..=pass.index] + [pass.at])
    from = pass
  }

  parts + [[from.at] + stroke[from.index + 1..]]
}

// The pins that a stroke runs through on its way, in order.
fn pins_passed(tiling: Tiling, stroke: [Vector], reach: F64) -> List<Spot> {
  pins_over(tiling, Bounds.around(stroke).grown(reach))
    .filter(pin => line.distance(stroke, pin) < reach / 2.0)
    .map(pin => Spot { ..line.nearest(stroke, pin), at: pin })
    .filter(pass => 2.0 * reach < pass.along < line.length(stroke) - 2.0 * reach)
    .sorted_by(pass => pass.along)
}

pub fn try_fit(tiling: Tiling, stroke: [Vector], reach: F64) -> Fit? {
  fit(tiling, stroke, reach) catch _ { none }
}

fn Fit.apply(self, tiling: Tiling) -> Tiling fails Collision {
  @seam.redraw(tiling, @start.index, @middle, @end.index + 1)
}

fn fit(tiling: Tiling, stroke: [Vector], reach: F64) -> Fit fails Miss {
  if line.length(stroke) < reach { fail Miss.too_short }
  forward = line.subdivided(line.steadied(stroke, reach), reach / 8.0)
  backward = forward.reversed()

  starts = landings(tiling, forward, reach)
  ends = landings(tiling, backward, reach)
  if starts.is_empty() { fail Miss.starts_off_edge }
  if ends.is_empty() { fail Miss.ends_off_edge }

  fits = starts.filter_map(((seam, start)) => {
    (_, end) = try ends.first_where(((other, _)) => other == seam)
    join(seam, start, forward[start.trimmed..forward.size - end.trimmed], end, reach)
  })

  fits.min_by(fit => fit.cost) else fail Miss.ends_on_another_edge
}

// Each seam that the stroke's first end could join.
fn landings(tiling: Tiling, stroke: [Vector], reach: F64) -> List<(Seam, Landing)> {
  seams_near(tiling, stroke[0], (overshoot + 1.0) * reach)
    .filter_map(seam => { (seam, try landing(seam, stroke, reach)) })
}

fn landing(seam: Seam, stroke: [Vector], reach: F64) -> Landing? {
  var choices = List<Landing>(), traveled = 0.0
  for trimmed, point in stroke[..stroke.size / 3 + 1] {
    if trimmed > 0 { traveled += stroke[trimmed - 1].distance_to(point) }
    if traveled > overshoot * reach { break }
    spot = line.nearest(seam.line, point)
    gap = spot.at.distance_to(point)
    if gap <= reach {
      choices.push(Landing { spot, trimmed, cost: gap + traveled / 3.0 })
    }
  }

  best = try choices.min_by(choice => choice.cost)
  Landing { ..best, spot: snapped(seam, best.spot, reach) }
}

// Moves a spot to a pin or a joint that it's very near, so that no crumb of the old edge is left.
fn snapped(seam: Seam, spot: Spot, reach: F64) -> Spot {
  (last, length) = (seam.line.size - 1, line.length(seam.line))
  if spot.along < reach / 2.0 { return Spot { index: 0, at: seam.line[0], along: 0.0 } }
  if spot.along > length - reach / 2.0 {
    return Spot { index: last - 1, at: seam.line[last], along: length }
  }

  joint = seam.line[spot.index..=spot.index + 1].first_where(
    point => point.distance_to(spot.at) < reach / 20.0
  )
  Spot { ..spot, at: joint else spot.at }
}

fn join(seam: Seam, start: Landing, stroke: [Vector], end: Landing, reach: F64) -> Fit {
  // The points that are very near a join could be on either side of the edge, so they're left out.
  first =
    stroke.find_where(point => point.distance_to(start.spot.at) > reach / 3.0) else stroke.size
  last = stroke.find_last_where(point => point.distance_to(end.spot.at) > reach / 3.0) else -1
  middle = line.simplified(
    [start.spot.at] + stroke[first..max(first, last + 1)] + [end.spot.at],
    reach / 60.0,
  )

  cost = start.cost + end.cost
  if start.spot.along <= end.spot.along {
    Fit { seam, start: start.spot, middle, end: end.spot, cost }
  } else {
    Fit { seam, start: end.spot, middle: middle.reversed(), end: start.spot, cost }
  }
}
