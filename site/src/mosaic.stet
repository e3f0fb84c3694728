// Which of a panel's pieces border each other, and the outline that several make together.
import ./vector { Bounds, Vector, round_off }

// A piece where it lies, clockwise, with the pins of its tile. Two pieces that share a point have
// to give it as the very same numbers, since nothing here allows for rounding.
pub data Footprint { outline: List<Vector>, pins: List<Vector> }

// A point as a map's key.
type Key = (u64, u64)

fn key_of(at: Vector) -> Key { (at.x.bits(), at.y.bits()) }

// A run of an outline that has one neighbor, or the border, all along it. `start` and `end` are
// places in the outline, and go on counting past its last point.
data Stretch { piece: Size, start: Size, end: Size }

// An outline here is a ring: the indexes of its stretches, in order. `rings` has each piece's own.
// A stretch's twin is the same line in its neighbor's outline, and `step` is one unit in
// millimeters.
pub type Mosaic {
  pub readonly footprints: List<Footprint>,
  step: Vector,
  stretches: List<Stretch> = [],
  twins: List<Size?> = [],
  pub readonly rings: List<List<Size>> = [],
}

// The footprints fill `border`.
pub fn Mosaic.new(take footprints: List<Footprint>, border: Bounds, step: Vector) -> Mosaic {
  var stretches = List<Stretch>(), rings = List<List<Size>>()
  for piece, footprint in footprints {
    ends = footprint.junctions(border)
    rings.push(List.filled_by(ends.size - 1, i => stretches.size + i))
    for i in 1..ends.size {
      stretches.push(Stretch { piece, start: ends[i - 1], end: ends[i] })
    }
  }

  // A stretch's last segment is its twin's first, backward.
  var mosaic = Mosaic { footprints, step, stretches, rings }, firsts = Map<(Key, Key), Size>()
  for index, it in mosaic.stretches {
    firsts[(key_of(mosaic.point(it, it.start)), key_of(mosaic.point(it, it.start + 1)))] = index
  }

  mosaic.twins = mosaic.stretches.map(it => {
    copy firsts.get((key_of(mosaic.point(it, it.end)), key_of(mosaic.point(it, it.end - 1))))
  })

  mosaic
}

// The neighbor can only change at a pin or on the border. The first place comes again at the end.
fn Footprint.junctions(self, border: Bounds) -> List<Size> {
  var found = List<Size>()
  for i, at in @outline {
    is_inside = border.low.x < at.x < border.high.x and border.low.y < at.y < border.high.y
    if not is_inside or @pins.has(at) { found.push(i) }
  }

  found.push(found[0] + @outline.size)
  found
}

fn Mosaic.point(self, stretch: Stretch, place: Int) -> Vector {
  outline = @footprints[stretch.piece].outline
  outline[place % outline.size]
}

// The piece that's across each stretch of a ring, and that stretch's length in nanometers.
pub fn Mosaic.across(self, ring: [Size]) -> List<(Size, Int)> {
  ring.filter_map(index => {
    twin = @stretches[try @twins[index]]
    var length = 0.0
    for place in twin.start..twin.end {
      along = @point(twin, place + 1) - @point(twin, place)
      length += Vector(along.x * @step.x, along.y * @step.y).length()
    }

    (twin.piece, round_off(length * 1e6))
  })
}

// The ring round two that border each other. None if they also meet elsewhere, even at a point, and
// so have something else shut in between them.
pub fn Mosaic.united(self, one: [Size], other: [Size]) -> List<Size>? {
  both = Set.of(one + other)
  outer = both.keys().filter(index => not (@twins[index] is some(twin) and both.has(twin)))
  starts = Map.of(outer, index => (@start_of(index), index))
  if starts.size < outer.size { return none }

  var ring: List<Size> = [outer[0]]
  while ring.size < outer.size {
    next = starts.get(@end_of(ring[ring.size - 1])) else panic("an outline has no loose end")
    if next == ring[0] { return none }
    ring.push(next)
  }

  ring
}

fn Mosaic.start_of(self, index: Size) -> Key {
  key_of(@point(@stretches[index], @stretches[index].start))
}

fn Mosaic.end_of(self, index: Size) -> Key {
  key_of(@point(@stretches[index], @stretches[index].end))
}

// Where a line between two pieces used to end, the outline may go straight on, and needs no point.
pub fn Mosaic.outline(self, ring: [Size]) -> List<Vector> {
  var points = List<Vector>(), before = @stretches[ring[ring.size - 1]]
  for index in ring {
    stretch = @stretches[index]
    at = @point(stretch, stretch.start)
    (back, on) = (@point(before, before.end - 1) - at, @point(stretch, stretch.start + 1) - at)
    if back.x * on.y != back.y * on.x { points.push(at) }
    for place in stretch.start + 1..stretch.end { points.push(@point(stretch, place)) }
    before = stretch
  }

  points
}
