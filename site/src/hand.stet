// What the pointer is doing on the stage, and what came of it.
import extra/gestures

import ./camera
import ./design { Design }
import ./detail { Ink }
import ./gesture { Gesture }
import ./report { Report }
import ./studio
import ./tools { Tool }
import ./vector { Vector }

// A gesture and a report each belong to one revision of the design. So if that changes under them,
// as by Undo in the middle of a stroke, they lapse.
data Held { pointer: Int, revision: Int, gesture: Gesture }
data Filed { revision: Int, report: Report }

pub var tool = Tool.edge
pub var ink = Ink.black

// Where the pointer is, while it's over the stage.
pub var position: Vector? = none

var pointers = gestures.Pointers.new()
var is_panning = false
var held: Held? = none
var filed: Filed? = none

pub live gesture: Gesture? = if @held?.revision == studio.revision { @held?.gesture } else { none }
pub live report: Report? = if @filed?.revision == studio.revision { @filed?.report } else { none }
pub live forecast: Report? = @gesture?.forecast(studio.design, camera.reach)

// The design as it's shown, with any gesture that's under way.
pub live shown: Design = @gesture?.preview(studio.design) else studio.design

pub fn choose(tool: Tool) {
  cancel()
  @tool = tool
}

pub fn dip(ink: Ink) { @ink = ink }

// A second finger, or any button but the main one, moves the page whatever the tool is.
pub fn press(event: PointerEvent) {
  cancel()
  @pointers.press(event)
  @is_panning = true
  if event.button != 0 or @pointers.count() > 1 { return }

  begun =
    Gesture.begin(@tool, @ink, studio.design, camera.position_of(event), camera.reach) else return
  @held = Held { pointer: event.id, revision: studio.revision, gesture: begun }
  @is_panning = false
}

pub fn move(event: PointerEvent) {
  if @pointers.move(event) is some(motion) and @is_panning { camera.follow(motion) }
  at = camera.position_of(event)
  @position = at
  if edit @held is some(held) and held.pointer == event.id and held.revision == studio.revision {
    held.gesture.follow(studio.design, at, camera.reach)
  }
}

pub fn lift(event: PointerEvent) {
  @pointers.lift(event)
  if @held?.pointer != event.id { return }
  if @gesture is some(gesture) {
    (after, outcome) = gesture.finish(studio.design, camera.reach)
    studio.change_to(after)
    @filed = outcome.map(it => Filed { revision: studio.revision, report: it })
  }

  @held = none
}

// The browser has taken the pointer away, or it has turned out to be a resting hand.
pub fn lose(event: PointerEvent) {
  @pointers.cancel(event)
  cancel()
  leave()
}

pub fn leave() { @position = none }

pub fn cancel() {
  @held = none
  @filed = none
}
