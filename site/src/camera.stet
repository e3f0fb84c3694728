// Which part of the endless pattern the stage shows.
import page
import extra/gestures { Motion, Placement }

import ./vector { Bounds, Vector }

// These are pixels to a unit of the pattern. The least keeps the tiles to a few hundred.
const min_scale = 0.035
const max_scale = 0.6

// The stage's size in pixels.
var size = Vector(960.0, 720.0)

// This is measured from the middle of the stage, so that resizing keeps the same tile there.
var offset = Vector(0.0, 0.0)

// Until a person zooms, the scale suits the stage.
var chosen_scale: F64? = none

live scale = @chosen_scale else (min(@size.x, @size.y) / 10_000.0).clamp(0.06, 0.14)
live place = Placement { x: @offset.x, y: @offset.y, scale: @scale }

pub live can_zoom_in = @scale < max_scale
pub live can_zoom_out = @scale > min_scale

pub live visible = Bounds { low: position_at(Vector(0.0, 0.0)), high: position_at(@size) }

// How near to an edge counts as on it. It's the same distance on the screen at any zoom.
pub live reach = 20.0 / @scale

task measure {
  await page.watch_rect("#stage", found => {
    if found is some(rect) and rect.width > 0.0 and rect.height > 0.0 {
      @size = Vector(rect.width, rect.height)
    }
  })
}

// The position in the pattern that's under a pixel of the stage.
fn position_at(pixel: Vector) -> Vector {
  (x, y) = @place.point_under(pixel.x - @size.x / 2.0, pixel.y - @size.y / 2.0)
  Vector(x, y)
}

pub fn position_of(event: PointerEvent) -> Vector { position_at(Vector(event.x, event.y)) }

pub fn follow(motion: Motion) {
  var moved = copy @place
  moved.follow(
    Motion { ..motion, x: motion.x - @size.x / 2.0, y: motion.y - @size.y / 2.0 },
    min_scale: min_scale,
    max_scale: max_scale,
  )
  @offset = Vector(moved.x, moved.y)
  @chosen_scale = moved.scale
}

pub fn follow_key(event: KeyEvent) {
  motion = gestures.key(event, @size.x, @size.y) else return
  event.prevent_default()
  follow(motion)
}

pub fn zoom(factor: F64) {
  follow(Motion { x: @size.x / 2.0, y: @size.y / 2.0, scale: factor })
}
