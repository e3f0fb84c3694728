// Which part of the endless pattern the stage shows.
import page
import extra/gestures { Placement }

import ./vector { Bounds, Vector }

// The stage's size in pixels.
var size = Vector(960.0, 720.0)

// This is measured from the middle of the stage, so that resizing keeps the same tile there.
var place = Placement { scale: 0.1 }

pub live visible = Bounds { low: position_at(Vector(0.0, 0.0)), high: position_at(@size) }

// How near to an edge counts as on it. It's the same distance on the screen at any zoom.
pub live reach = 20.0 / @place.scale

task measure {
  await page.watch_rect("#stage", found => {
    if found is some(rect) and rect.width > 0.0 and rect.height > 0.0 {
      @size = Vector(rect.width, rect.height)
    }
  })
}

// The position in the pattern that's under a pixel of the stage.
fn position_at(pixel: Vector) -> Vector {
  (x, y) = @place.point_under(pixel.x - @size.x / 2.0, pixel.y - @size.y / 2.0)
  Vector(x, y)
}

pub fn position_of(event: PointerEvent) -> Vector { position_at(Vector(event.x, event.y)) }
