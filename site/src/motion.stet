// The ways to move a shape without changing it: by sliding, turning and flipping.
import ./geometry { Point, Segment }

pub type Factor = Int where -1 <= it <= 1

// Takes (x, y) to (xx * x + xy * y + dx, yx * x + yy * y + dy). The default leaves it in place.
// Every one of these keeps areas. Whether it keeps lengths depends on the grid: see `is_rigid`.
pub data Motion {
  xx: Factor = 1,
  xy: Factor = 0,
  yx: Factor = 0,
  yy: Factor = 1,
  dx: Int = 0,
  dy: Int = 0,
} where (xx * yy - xy * yx).abs() == 1

pub fn Motion.flips(self) -> Bool { @xx * @yy - @xy * @yx < 0 }

pub fn Motion.move(self, point: Point) -> Point {
  Point(@xx * point.x + @xy * point.y + @dx, @yx * point.x + @yy * point.y + @dy)
}

pub fn Motion.move_segment(self, segment: Segment) -> Segment {
  Segment { from: @move(segment.from), to: @move(segment.to) }
}

// This motion, and then a slide.
pub fn Motion.shifted(self, dx: Int, dy: Int) -> Motion {
  Motion { ..self, dx: @dx + dx, dy: @dy + dy }
}

// This motion, and then another of the same floor.
pub fn Motion.then(self, next: Motion) -> Motion {
  origin = next.move(Point(@dx, @dy))
  Motion {
    xx: next.xx * @xx + next.xy * @yx,
    xy: next.xx * @xy + next.xy * @yy,
    yx: next.yx * @xx + next.yy * @yx,
    yy: next.yx * @xy + next.yy * @yy,
    dx: origin.x,
    dy: origin.y,
  }
}

pub fn Motion.inverse(self) -> Motion {
  sign = if @flips() { -1 } else { 1 }
  back = Motion { xx: sign * @yy, xy: -sign * @xy, yx: -sign * @yx, yy: sign * @xx }
  origin = back.move(Point(@dx, @dy))
  back.shifted(-origin.x, -origin.y)
}

// An edge is drawn on one of its copies and carried back by the inverse, so that has to be exact.
pub proof fn inverse_goes_back(motion: Motion, point: Point) {
  claim if motion.inverse().move(motion.move(point)) returns back { back == point }
}

// The square of the distance on the page that's covered by `across` and `down` steps of the grid.
// On a slanted grid the axes are 60° apart, and this is the law of cosines.
pub spec fn squared_length(across: Int, down: Int, is_slanted: Bool) -> Int {
  across * across + down * down + if is_slanted { across * down } else { 0 }
}

// Whether a motion keeps the lengths of the three sides of a triangle. That leaves only slides,
// turns and flips.
pub spec fn is_rigid(motion: Motion, is_slanted: Bool) -> Bool {
  squared_length(motion.xx, motion.yx, is_slanted) == 1
    and squared_length(motion.xy, motion.yy, is_slanted) == 1
    and squared_length(motion.xx + motion.xy, motion.yx + motion.yy, is_slanted)
      == squared_length(1, 1, is_slanted)
}

pub proof fn keeps_every_length(motion: Motion, is_slanted: Bool, across: Int, down: Int) {
  require is_rigid(motion, is_slanted)
  claim squared_length(
    motion.xx * across + motion.xy * down,
    motion.yx * across + motion.yy * down,
    is_slanted,
  ) == squared_length(across, down, is_slanted)
}
