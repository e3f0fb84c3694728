// One press, drag and release of a tool, and what it does to a design.
import ./design { Design }
import ./detail { Detail, Ink, Shape, topmost }
import ./floor { Floor }
import ./layout { Tile, tile_at, tiles_meeting, to_grid, unplaced }
import ./line
import ./outline { contains, segments }
import ./overlap { shared_area }
import ./pull { Grip, grab }
import ./report { Report, trade, try_stroke }
import ./seam { Collision, TooFar }
import ./svg
import ./tiling { Role, Tiling }
import ./tools { Tool }
import ./vector { Vector }

pub type Gesture =
  | redrawing(stroke: List<Vector>)
  // An edge that's pulled too far stays at the last shape that was sound.
  | pulling(grip: Grip, sound: Tiling, blocked_by: Report?)
  | sketching(Sketch)
  | erasing(role: Role, index: Size)

// A detail that's being drawn.
pub data Sketch { shape: Shape, ink: Ink, stroke: List<Vector>, reach: F64 }

// Returns none if the tool has nothing to work on there.
pub fn Gesture.begin(tool: Tool, ink: Ink, design: Design, at: Vector, reach: F64) -> Gesture? {
  match tool {
    :edge => :redrawing([at])
    :pull => :pulling(try grab(design.tiling, at, reach), design.tiling, none)
    :line => :sketching(Sketch { shape: :line, ink, stroke: [at], reach })
    :patch => :sketching(Sketch { shape: :patch, ink, stroke: [at], reach })
    :eye => :sketching(Sketch { shape: :eye, ink, stroke: [at], reach })
    :erase => {
      tile = tile_at(design.tiling, at)
      (floor, details) = (design.tiling.floor, design.creature(tile.role).details)
      :erasing(
        tile.role,
        try topmost(floor, details, unplaced(floor, tile.pair, [at])[0], reach / 2.0),
      )
    }
    :move => none
  }
}

pub fn Gesture.follow(edit self, design: Design, at: Vector, reach: F64) {
  match edit self {
    :redrawing(stroke) => extend(edit stroke, at, reach)
    :pulling(grip, sound, blocked_by) => {
      blocked_by = none
      sound = grip.pull(design.tiling, at) catch refusal {
        blocked_by = match refusal {
          Collision(collision) => Report.collided(collision)
          TooFar(_) => Report.overreached
        }

        return
      }
    }
    :sketching(sketch) => extend(edit sketch.stroke, at, reach)
    :erasing(_, _) => {}
  }
}

// Steps of a pixel or two would record the screen's grid and not the hand's path.
fn extend(edit stroke: List<Vector>, at: Vector, reach: F64) {
  if stroke[stroke.size - 1].distance_to(at) > reach / 7.0 { stroke.push(at) }
}

// The design to show while the gesture goes on.
pub fn Gesture.preview(self, design: Design) -> Design {
  var shown = copy design
  match self {
    :redrawing(_) => {}
    :pulling(_, sound, _) => shown.tiling = sound
    :sketching(sketch) => {
      tile = sketch.tile(design.tiling)
      if sketch.detail(design.tiling.floor, tile) is some(detail) {
        shown.creature(tile.role).details.push(detail)
      }
    }
    :erasing(role, index) => _ = shown.creature(role).details.remove(index)
  }

  shown
}

// A detail belongs to the tile where it began. Nobody can aim at one side of an outline, so a line
// that began on one goes to whichever tile there has the most of its length, and a patch to the one
// that has the most of its area.
fn Sketch.tile(self, tiling: Tiling) -> Tile {
  meeting = tiles_meeting(tiling, @stroke[0], svg.outline_width / 2.0 + @reach / 8.0)
  if @shape == :eye or meeting.is_empty() { return tile_at(tiling, @stroke[0]) }

  chosen = if @shape == :patch {
    corners = @path().map(at => to_grid(tiling.floor, at))
    patch = segments(corners + [corners[0]])
    meeting.max_by(tile => shared_area(patch, tile.outline(tiling)))
  } else {
    points = line.subdivided(@stroke, @reach / 4.0).map(at => to_grid(tiling.floor, at))
    meeting.max_by(tile => {
      outline = tile.outline(tiling)
      points.count(point => contains(outline, point))
    })
  }

  chosen else panic("some tiles meet there")
}

// The stroke as it's kept.
fn Sketch.path(self) -> List<Vector> {
  (first, last) = (@stroke[0], @stroke[@stroke.size - 1])
  match @shape {
    // A finger slips a little as it taps, which shouldn't make a tiny eye.
    :eye if first.distance_to(last) < @reach / 3.0 => [first]
    :eye => [first, last]
    :line | :patch => line.simplified(line.steadied(@stroke, @reach), @reach / 60.0)
  }
}

// Returns none for a patch that has no inside yet.
fn Sketch.detail(self, floor: Floor, tile: Tile) -> Detail? {
  path = @path()
  if @shape == :patch and path.size < 3 { return none }
  Detail { shape: @shape, ink: @ink, points: unplaced(floor, tile.pair, path) }
}

// The design once the gesture is let go, and what there is to say about it.
pub fn Gesture.finish(self, design: Design, reach: F64) -> (Design, Report?) {
  match self {
    :redrawing(stroke) => {
      (after, report) = try_stroke(design.tiling, stroke, reach)
      (Design { ..design, tiling: after else design.tiling }, report)
    }
    :pulling(_, sound, blocked_by) if sound == design.tiling => (design, blocked_by)
    :pulling(_, sound, _) => (@preview(design), trade(design.tiling, sound))
    :sketching(_) | :erasing(_, _) => (@preview(design), none)
  }
}

// What to say while the gesture goes on.
pub fn Gesture.forecast(self, design: Design, reach: F64) -> Report? {
  match self {
    :redrawing(stroke) => try_stroke(design.tiling, stroke, reach).1
    :pulling(_, _, blocked_by) => blocked_by
    :sketching(_) | :erasing(_, _) => none
  }
}
