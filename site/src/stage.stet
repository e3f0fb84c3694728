// The pattern at full size, where all the drawing is done.
import extra/gestures

import ./camera
import ./guides { Guides }
import ./hand
import ./layout { pairs_over }
import ./pattern { Drawing, Pattern }
import ./svg

pub view Stage() {
  live pairs = pairs_over(hand.shown.tiling, camera.visible)

  <svg
    id="stage"
    viewBox={svg.view_box(camera.visible)}
    class="with-{hand.tool.name}"
    tabindex="0"
    role="img"
    aria-label="The pattern"
    on.pointerdown={hand.press(event)}
    on.pointermove={hand.move(event)}
    on.pointerup={hand.lift(event)}
    on.pointercancel={hand.lose(event)}
    on.pointerleave={hand.leave()}
    on.wheel.prevent={camera.follow(gestures.wheel(event))}
    on.contextmenu.prevent={}
    on.keydown={camera.follow_key(event)}
  >
    <g class="tiles"><Pattern drawing={Drawing(:stage)} design={hand.shown} pairs={@pairs}/></g>
    <g class="guides"><Guides pairs={@pairs}/></g>
  </svg>
}

pub view Status() {
  <p class="caption" role="status" class.refusal={hand.report?.is_refusal() else false}>
    if hand.report is some(report) {
      {report.words(hand.shown)}
    } else if hand.forecast is some(forecast) {
      {forecast.forecast()}
    } else {
      {hand.tool.hint}
    }
  </p>
}
