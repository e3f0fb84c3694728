// Keeps a hand that rests beside a pen from doing anything. It may lie on a button or the panel as
// well as the stage, so its events are stopped at the window, before any part of the page has them.
import browser

import ./contacts { Contacts }
import ./hand

var contacts = Contacts()

// Whether the latest pointer event was the resting hand's. A touch event comes straight after the
// pointer event for the same touch, and shares no id with it.
var was_resting = false

pub fn listen() {
  window.on_pointerdown(event => press(event), capture: true)
  window.on_pointermove(event => screen(event), capture: true)
  window.on_pointerup(event => lift(event), capture: true)
  window.on_pointercancel(event => lift(event), capture: true)
  window.on_pointerleave(event => screen(event), capture: true)

  // A pen can lift unheard, as under a menu. It's gone for sure once it's out of the screen's
  // range.
  window.on_pointerout(
    event => if event.related_target is none { @contacts.lift(event.pointer_id) },
    capture: true,
  )

  // Only these can stop the browser from making a touch into a click, a menu, a scroll or a zoom.
  window.on_touchstart(event => screen_touch(event), capture: true, passive: false)
  window.on_touchmove(event => screen_touch(event), capture: true, passive: false)
  window.on_touchend(event => screen_touch(event), capture: true, passive: false)
  window.on_contextmenu(event => screen_touch(event), capture: true)
}

fn press(event: browser.PointerEvent) {
  if event.pointer_type == "pen" {
    for finger in @contacts.fingers { hand.forget(finger) }
    @contacts.press_pen(event.pointer_id)
  } else if event.pointer_type == "touch" {
    @contacts.touch(event.pointer_id)
  }

  screen(event)
}

fn lift(event: browser.PointerEvent) {
  @contacts.lift(event.pointer_id)
  screen(event)
}

fn screen(event: browser.PointerEvent) {
  @was_resting = event.pointer_type == "touch" and @contacts.resting.has(event.pointer_id)
  if @was_resting { event.stop_immediate_propagation() }
}

fn screen_touch(event: Event) {
  if @was_resting and event.cancelable { event.prevent_default() }
}
