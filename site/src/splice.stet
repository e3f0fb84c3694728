// Splices a stroke into the edge that it starts and ends on. `reach` is how near counts as "on".
import ./edge { points }
import ./floor { Floor }
import ./geometry { Point }
import ./layout { pins_over, placed }
import ./line { Spot }
import ./seam { Change, Collision, Seam, TooFar, redraw, seams_near }
import ./tiling { Tiling }
import ./vector { Bounds, Vector }

// The ways in which a stroke can fail to say which stretch of which edge it replaces.
pub type Miss = too_short | starts_off_edge | ends_off_edge | ends_on_another_edge | undoes_itself

// People start a little before an edge and carry on a little past it. This is how much of each end
// of a stroke may be trimmed off for that, in reaches.
const overshoot = 3.0

// Where one end of a stroke joins a seam, and how many of its points are trimmed off there.
data Landing { spot: Spot, trimmed: Size, cost: F64 }

// The part of a stroke that goes into a seam, from `start` to `end`, in the seam's own direction.
pub data Fit { seam: Seam, start: Spot, middle: List<Vector>, end: Spot, cost: F64 }

// A stroke that runs through a pin carries on along the next edge. It's taken or refused whole, so
// only the finished outlines are checked: one part may need the room that a later one makes.
pub fn splice(tiling: Tiling, stroke: [Vector], reach: F64) -> Tiling
    fails Miss | Collision | TooFar {
  var changes = List<Change>()
  for (part, found) in fitted_parts(tiling, stroke, reach) {
    changes.push(match changes.last_where(change => change.seam.edge == found.seam.edge) {
      some(earlier) => refit(tiling.floor, found.seam, earlier.path, part, reach)
      none => found.change(tiling.floor, points(tiling.edges[found.seam.edge]))
    })
  }

  // A crossing is looked for first, so that it's shown even if the stroke has this fault too.
  after = redraw(tiling, changes)
  if changes.any(change => is_undone(tiling.floor, change, changes, stroke, reach)) {
    fail Miss.undoes_itself
  }

  after
}

// Whether a later part has given the edge another shape where this one was drawn. The start of the
// stroke doesn't count, since one that goes all the way round may overshoot it.
fn is_undone(floor: Floor, change: Change, all: [Change], stroke: [Vector], reach: F64) -> Bool {
  last = all.last_where(other => other.seam.edge == change.seam.edge) else panic("it's among them")
  if last == change { return false }

  finished = placed(floor, change.seam.pair, last.path)
  line.subdivided(change.drawn, reach / 3.0).any(point => {
    line.distance(finished, point) > reach / 3.0
      and line.nearest(stroke, point).along > overshoot * reach
  })
}

// Each part of a stroke, with where it would go if it were drawn by itself.
fn fitted_parts(tiling: Tiling, stroke: [Vector], reach: F64) -> List<(List<Vector>, Fit)>
    fails Miss {
  passes = pins_passed(tiling, stroke, reach)
  if not passes.is_empty() {
    parts =
      cut_at(stroke, passes, reach).filter_map(part => { (part, try try_fit(tiling, part, reach)) })
    cost = parts.sum(((_, found)) => found.cost)
    if parts.size > passes.size and not is_on_one_edge(tiling, stroke, passes, cost, reach) {
      return parts
    }
  }

  [(stroke.list(), fit(tiling, stroke, reach))]
}

// A stroke that's all on one edge may brush past that edge's own pins, as a curled tail does. But
// it isn't taken that way if its ends fit much better when it's cut there, for `cost_of_parts`.
fn is_on_one_edge(
  tiling: Tiling,
  stroke: [Vector],
  passes: [Spot],
  cost_of_parts: F64,
  reach: F64,
) -> Bool {
  whole = try_fit(tiling, stroke, reach) else return false
  passes.all(pass => whole.seam.pins().has(pass.at)) and whole.cost < cost_of_parts + reach / 2.0
}

fn cut_at(stroke: [Vector], passes: [Spot], reach: F64) -> List<List<Vector>> {
  var parts = List<List<Vector>>(), from = Spot { index: 0, at: stroke[0], along: 0.0 }
  for pass in passes {
    parts.push([from.at] + stroke[from.index + 1..=pass.index] + [pass.at])
    from = pass
  }

  parts.push([from.at] + stroke[from.index + 1..])
  for i in 0..passes.size {
    parts[i] = straight_from_pin(parts[i].reversed(), reach).reversed()
    parts[i + 1] = straight_from_pin(parts[i + 1], reach)
  }

  parts
}

// A hand misses a pin by a little, which would leave a hook that crosses the other edges there. So
// a part that starts at a pin goes straight to where the stroke is clear of it.
fn straight_from_pin(part: [Vector], reach: F64) -> List<Vector> {
  pin = part[0]
  clear = part.find_where(point => point.distance_to(pin) > reach) else return part
  exit = line.subdivided(part[clear - 1..=clear], reach / 8.0)
    .first_where(point => point.distance_to(pin) > reach)
  [pin, exit else part[clear]] + part[clear..]
}

// The pins that a stroke runs through on its way, in order.
fn pins_passed(tiling: Tiling, stroke: [Vector], reach: F64) -> List<Spot> {
  pins_over(tiling, Bounds.around(stroke).grown(reach))
    .filter(pin => line.distance(stroke, pin) < reach / 2.0)
    .map(pin => Spot { ..line.nearest(stroke, pin), at: pin })
    .filter(pass => 2.0 * reach < pass.along < line.length(stroke) - 2.0 * reach)
    .sorted_by(pass => pass.along)
}

pub fn try_fit(tiling: Tiling, stroke: [Vector], reach: F64) -> Fit? {
  fit(tiling, stroke, reach) catch _ { none }
}

fn Fit.change(self, floor: Floor, path: [Point]) -> Change {
  @seam.change(floor, path, @start.index, @middle, @end.index + 1)
}

// Splices a part into a seam whose edge an earlier part has redrawn as `path`.
fn refit(floor: Floor, seam: Seam, path: [Point], part: [Vector], reach: F64) -> Change fails Miss {
  redrawn = [Seam { ..seam, line: placed(floor, seam.pair, path) }]
  found = fit_among(redrawn, redrawn, part, reach) catch _ { fail Miss.undoes_itself }
  found.change(floor, path)
}

fn fit(tiling: Tiling, stroke: [Vector], reach: F64) -> Fit fails Miss {
  if line.length(stroke) < reach { fail Miss.too_short }
  (first, last, range) = (stroke[0], stroke[stroke.size - 1], (overshoot + 1.0) * reach)
  fit_among(seams_near(tiling, first, range), seams_near(tiling, last, range), stroke, reach)
}

fn fit_among(near_start: [Seam], near_end: [Seam], stroke: [Vector], reach: F64) -> Fit fails Miss {
  forward = line.subdivided(line.steadied(stroke, reach), reach / 8.0)
  backward = forward.reversed()

  starts = landings(near_start, forward, reach)
  ends = landings(near_end, backward, reach)
  if starts.is_empty() { fail Miss.starts_off_edge }
  if ends.is_empty() { fail Miss.ends_off_edge }

  fits = starts.filter_map(((seam, start)) => {
    (_, end) = try ends.first_where(((other, _)) => other == seam)
    join(seam, start, forward[start.trimmed..forward.size - end.trimmed], end, reach)
  })

  fits.min_by(fit => fit.cost) else fail Miss.ends_on_another_edge
}

// Each seam that the stroke's first end could join.
fn landings(seams: [Seam], stroke: [Vector], reach: F64) -> List<(Seam, Landing)> {
  seams.filter_map(seam => { (seam, try landing(seam, stroke, reach)) })
}

fn landing(seam: Seam, stroke: [Vector], reach: F64) -> Landing? {
  var choices = List<Landing>(), traveled = 0.0
  for trimmed, point in stroke[..stroke.size / 3 + 1] {
    if trimmed > 0 { traveled += stroke[trimmed - 1].distance_to(point) }
    if traveled > overshoot * reach { break }
    spot = line.nearest(seam.line, point)
    gap = spot.at.distance_to(point)
    if gap <= reach {
      choices.push(Landing { spot, trimmed, cost: gap + traveled / 3.0 })
    }
  }

  best = try choices.min_by(choice => choice.cost)
  Landing { ..best, spot: snapped(seam, best.spot, reach) }
}

// Moves a spot to a pin or a joint that it's very near, so that no crumb of the old edge is left.
fn snapped(seam: Seam, spot: Spot, reach: F64) -> Spot {
  (last, length) = (seam.line.size - 1, line.length(seam.line))
  if spot.along < reach / 2.0 { return Spot { index: 0, at: seam.line[0], along: 0.0 } }
  if spot.along > length - reach / 2.0 {
    return Spot { index: last - 1, at: seam.line[last], along: length }
  }

  joint = seam.line[spot.index..=spot.index + 1].first_where(
    point => point.distance_to(spot.at) < reach / 20.0
  )
  Spot { ..spot, at: joint else spot.at }
}

fn join(seam: Seam, start: Landing, stroke: [Vector], end: Landing, reach: F64) -> Fit {
  // The points that are very near a join could be on either side of the edge, so they're left out.
  first =
    stroke.find_where(point => point.distance_to(start.spot.at) > reach / 3.0) else stroke.size
  last = stroke.find_last_where(point => point.distance_to(end.spot.at) > reach / 3.0) else -1
  middle = line.simplified(
    [start.spot.at] + stroke[first..max(first, last + 1)] + [end.spot.at],
    reach / 60.0,
  )

  cost = start.cost + end.cost
  if start.spot.along <= end.spot.along {
    Fit { seam, start: start.spot, middle, end: end.spot, cost }
  } else {
    Fit { seam, start: end.spot, middle: middle.reversed(), end: start.spot, cost }
  }
}
