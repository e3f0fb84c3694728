// What the pointer is doing on the stage, and what came of it.
import extra/gestures

import ./camera
import ./design { Design }
import ./report { Report, try_stroke }
import ./studio
import ./tools { Tool }
import ./vector { Vector }

// A gesture and a report each belong to one revision of the design. So if that changes under them,
// as by Undo in the middle of a stroke, they lapse.
data Held { pointer: Int, revision: Int, stroke: List<Vector> }
data Filed { revision: Int, report: Report }

pub var tool = Tool.edge

var pointers = gestures.Pointers.new()
var is_panning = false
var held: Held? = none
var filed: Filed? = none

// Where the pointer is, while it's over the stage.
pub var position: Vector? = none

pub live stroke: List<Vector> = if @held is some(held) and held.revision == studio.revision {
  held.stroke
} else {
  []
}

pub live report: Report? = if @filed is some(filed) and filed.revision == studio.revision {
  filed.report
} else {
  none
}

// What would come of the stroke if it were let go now.
pub live forecast: Report? = if @stroke.is_empty() {
  none
} else {
  try_stroke(studio.design.tiling, @stroke, camera.reach).1
}

pub fn choose(tool: Tool) {
  cancel()
  @tool = tool
}

// A second finger, or any button but the main one, moves the page whatever the tool is.
pub fn press(event: PointerEvent) {
  cancel()
  @pointers.press(event)
  @is_panning = @tool == :move or event.button != 0 or @pointers.count() > 1
  if @is_panning { return }
  @held = Held { pointer: event.id, revision: studio.revision, stroke: [camera.position_of(event)] }
}

pub fn move(event: PointerEvent) {
  if @pointers.move(event) is some(motion) and @is_panning { camera.follow(motion) }
  at = camera.position_of(event)
  @position = at
  if edit @held is some(held) and held.pointer == event.id {
    // Steps of a pixel or two would record the screen's grid and not the hand's path.
    if held.stroke[held.stroke.size - 1].distance_to(at) > camera.reach / 7.0 {
      held.stroke.push(at)
    }
  }
}

pub fn lift(event: PointerEvent) {
  @pointers.lift(event)
  if @held?.pointer != event.id { return }
  drawn = copy @stroke
  @held = none
  if not drawn.is_empty() { finish_edge(drawn) }
}

// The browser has taken the pointer away.
pub fn lose(event: PointerEvent) {
  @pointers.cancel(event)
  cancel()
}

pub fn leave() { @position = none }

pub fn cancel() {
  @held = none
  @filed = none
}

fn finish_edge(drawn: [Vector]) {
  (after, outcome) = try_stroke(studio.design.tiling, drawn, camera.reach)
  if after is some(tiling) { studio.change_to(Design { ..studio.design, tiling }) }
  file(outcome)
}

fn file(take outcome: Report) {
  @filed = Filed { revision: studio.revision, report: outcome }
}
