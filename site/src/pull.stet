// Bends an edge by taking hold of it and pulling, as if it were a soft wire.
import math { pi }

import ./edge { points }
import ./line { Spot }
import ./seam { Collision, Seam, TooFar, redraw, seams_near }
import ./tiling { Tiling, keeps_edge }
import ./vector { Vector }

// How far along the edge a pull is felt on each side, in reaches.
const softness = 4.0

// `from` is where the pointer was when it took hold.
pub data Grip { seam: Seam, spot: Spot, from: Vector, reach: F64 }

pub fn grab(tiling: Tiling, at: Vector, reach: F64) -> Grip? {
  seam = try seams_near(tiling, at, reach).first()
  Grip { seam, spot: line.nearest(seam.line, at), from: at, reach }
}

// `tiling` is as it was when the grip was taken.
pub fn Grip.pull(self, tiling: Tiling, to: Vector) -> Tiling fails Collision | TooFar {
  claim if succeeds {
    every edge in 0..tiling.edges.size { edge == @seam.edge or keeps_edge(tiling, result, edge) }
  }

  if to == @from { return tiling }
  behind = ([@spot.at] + @seam.line[..=@spot.index].reversed())
  ahead = [@spot.at] + @seam.line[@spot.index + 1..]
  (back, back_count) = @bend(behind, to - @from)
  (front, front_count) = @bend(ahead, to - @from)

  middle = line.simplified(back.reversed() + front, @reach / 80.0)
  (last_kept, first_kept) = (@spot.index + 1 - back_count, @spot.index + front_count)
  path = points(tiling.edges[@seam.edge])
  redraw(tiling, [@seam.change(tiling.floor, path, last_kept, middle, first_kept)])
}

// Bends the part of the seam on one side of the grip, which is at `side[0]`. Returns the stretch
// that has moved, and how many of the side's segments that stands for.
fn Grip.bend(self, side: [Vector], offset: Vector) -> (List<Vector>, Size) {
  // The pull fades out by the pin, however near that is.
  span = min(softness * @reach, line.length(side))
  var count = 1
  while count + 1 < side.size and line.length(side[..=count]) < span { count += 1 }

  var bent = List<Vector>(), traveled = 0.0
  points = line.subdivided(side[..=count], @reach / 6.0)
  for i, point in points {
    if i > 0 { traveled += points[i - 1].distance_to(point) }
    weight = if traveled < span { (1.0 + (pi * traveled / span).cos()) / 2.0 } else { 0.0 }
    bent.push(point + offset * weight)
  }

  (bent, count)
}
