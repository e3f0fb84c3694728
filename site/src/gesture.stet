// One press, drag and release of a tool, and what it does to a design.
import ./design { Design }
import ./pull { Grip, grab }
import ./report { Report, trade, try_stroke }
import ./seam { Collision }
import ./tiling { Tiling }
import ./tools { Tool }
import ./vector { Vector }

pub type Gesture =
  | redrawing(stroke: List<Vector>)
  // An edge that's pulled too far stays at the last shape that was sound.
  | pulling(grip: Grip, sound: Tiling, blocked_by: Collision?)

// Returns none if the tool has nothing to work on there.
pub fn Gesture.begin(tool: Tool, design: Design, at: Vector, reach: F64) -> Gesture? {
  match tool {
    :edge => :redrawing([at])
    :pull => :pulling(try grab(design.tiling, at, reach), design.tiling, none)
    :move => none
  }
}

pub fn Gesture.follow(edit self, design: Design, at: Vector, reach: F64) {
  match edit self {
    :redrawing(stroke) => extend(edit stroke, at, reach)
    :pulling(grip, sound, blocked_by) => {
      blocked_by = none
      sound = grip.pull(design.tiling, at) catch collision {
        blocked_by = collision
        return
      }
    }
  }
}

// Steps of a pixel or two would record the screen's grid and not the hand's path.
fn extend(edit stroke: List<Vector>, at: Vector, reach: F64) {
  if stroke[stroke.size - 1].distance_to(at) > reach / 7.0 { stroke.push(at) }
}

// The design to show while the gesture goes on.
pub fn Gesture.preview(self, design: Design) -> Design {
  match self {
    :redrawing(_) => design
    :pulling(_, sound, _) => Design { ..design, tiling: sound }
  }
}

// The design once the gesture is let go, and what there is to say about it.
pub fn Gesture.finish(self, design: Design, reach: F64) -> (Design, Report?) {
  match self {
    :redrawing(stroke) => {
      (after, report) = try_stroke(design.tiling, stroke, reach)
      (Design { ..design, tiling: after else design.tiling }, report)
    }
    :pulling(_, sound, blocked_by) if sound == design.tiling =>
      (design, blocked_by.map(it => Report.collided(it)))
    :pulling(_, sound, _) => (@preview(design), trade(design.tiling, sound))
  }
}

// What to say while the gesture goes on.
pub fn Gesture.forecast(self, design: Design, reach: F64) -> Report? {
  match self {
    :redrawing(stroke) => try_stroke(design.tiling, stroke, reach).1
    :pulling(_, _, blocked_by) => blocked_by.map(it => Report.collided(it))
  }
}
