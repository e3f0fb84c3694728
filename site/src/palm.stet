// Keeps a hand that rests beside a pen from doing anything. It may lie on a button or the sidebar
// as well as the stage, so its events are stopped at the window, before any part of the page has
// them.
import browser

import ./contacts { Contacts }

var contacts = Contacts()

// What each finger landed on, and all that's round it, from the inside out.
var under_finger = Map<Int, List<EventTarget>>()

// Whether the latest pointer event was the resting hand's. A touch event comes straight after the
// pointer event for the same touch, and shares no id with it.
var was_resting = false

pub fn listen() {
  window.on_pointerdown(event => press(event), capture: true)
  window.on_pointermove(event => screen(event), capture: true)
  window.on_pointerup(event => lift(event), capture: true)
  window.on_pointercancel(event => lift(event), capture: true)
  window.on_pointerleave(event => screen(event), capture: true)

  // A pen can lift unheard, as under a menu. It's gone for sure once it's out of the screen's
  // range.
  window.on_pointerout(
    event => if event.related_target is none { @contacts.lift(event.pointer_id) },
    capture: true,
  )

  // Only these can stop the browser from making a touch into a click, a menu, a scroll or a zoom.
  window.on_touchstart(event => screen_touch(event), capture: true, passive: false)
  window.on_touchmove(event => screen_touch(event), capture: true, passive: false)
  window.on_touchend(event => screen_touch(event), capture: true, passive: false)
  window.on_contextmenu(event => screen_touch(event), capture: true)
}

fn press(event: browser.PointerEvent) {
  if event.pointer_type == "pen" {
    fingers = @contacts.fingers.keys()
    @contacts.press_pen(event.pointer_id)
    for finger in fingers { call_off(finger) }
  } else if event.pointer_type == "touch" {
    @contacts.touch(event.pointer_id)
    @under_finger[event.pointer_id] = event.composed_path()
  }

  screen(event)
}

// Whatever heard this touch land will hear no more of it, so it's told that the touch is over. That
// happens as the window's listener returns, and so before anything else hears of the pen.
action call_off(finger: Int) {
  overlap if running

  // What the touch landed on may have gone since.
  path = @under_finger.get(finger) else return
  target = path.first_where(it => it.as<Node>()?.is_connected else false) else return
  _ = await target.dispatch_event(
    browser.PointerEvent("pointercancel", pointer_id: finger, pointer_type: "touch", bubbles: true)
  )
}

fn lift(event: browser.PointerEvent) {
  // This one is from `call_off`, and has to get through.
  if not event.is_trusted and event.type == "pointercancel" { return }

  _ = @under_finger.swap_remove(event.pointer_id)
  @contacts.lift(event.pointer_id)
  screen(event)
}

fn screen(event: browser.PointerEvent) {
  @was_resting = event.pointer_type == "touch" and @contacts.resting.has(event.pointer_id)
  if @was_resting { event.stop_immediate_propagation() }
}

fn screen_touch(event: Event) {
  if @was_resting and event.cancelable { event.prevent_default() }
}
