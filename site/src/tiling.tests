import ./helpers { with_path }

// Redraws the top of the first square, which runs from (0, 0) to (2000, 0).
fn with_top(between: [(Int, Int)]) -> Tiling {
  path = [Point(0, 0)] + between.map(((x, y)) => Point(x, y)) + [Point(2000, 0)]
  with_path(Tiling.plain(:half_turn), 0, path)
}

test "on a plain floor, each creature has half of the ground" (floor: Floor) {
  (tiling, scheme) = (Tiling.plain(floor), floor.scheme())
  expect tiling.double_area(:first) * scheme.pairs.size == scheme.repeat.x * scheme.repeat.y
  expect tiling.double_area(:second) == tiling.double_area(:first)
}

test "a spike on one creature is a notch in the other" {
  tiling = with_top([(200, 0), (300, -500), (600, 0)])
  expect tiling.double_area(:first) == 8_000_000 + 400 * 500
  expect tiling.double_area(:second) == 8_000_000 - 400 * 500

  // The notch has had half a turn about the corner that the two squares share.
  expect points(tiling.sides[0])
    == [Point(2000, 0), Point(3400, 0), Point(3700, 500), Point(3800, 0), Point(4000, 0)]
}

test "an edge that cuts through either creature is refused" {
  expect with_top([(1000, 2500)]) fails Refusal.collision(:first, _, [_, _])
  expect with_top([(1000, -2500)]) fails Refusal.collision(:second, _, [_, _])
}

test "an edge may come as close as it likes to another, but may not touch it" {
  expect with_top([(1000, 1999)]).double_area(:first) == 8_000_000 - 2000 * 1999
  expect with_top([(1000, 2000)]) fails Refusal.collision(:first, _, _)
}

test "an edge that goes round the far side of its creature is refused, though it crosses nothing" {
  expect with_top([(-100, 2100), (2100, 2100)]) fails Refusal.collision(:first, _, [])
}

test "the corners can't move, and no edge can be left out" {
  plain = Tiling.plain(:half_turn)
  expect with_path(plain, 0, [Point(0, 0), Point(2000, 1)]) fails Refusal.loose_corner
  expect with_path(plain, 0, []) fails Refusal.loose_corner
  expect Tiling(:half_turn, plain.paths()[1..]) fails Refusal.loose_corner
}

// Draws out two edges of a diamond into spikes, one inside the other, and the longer as far as `x`.
fn with_spikes(x: Int) -> Tiling {
  var paths = Tiling.plain(:slide).paths()
  paths[1].insert(1, Point(x, 750))
  paths[2].insert(1, Point(x - 1500, 750))
  Tiling(:slide, paths)
}

test "a limb may reach as far as can be read back, and no farther" {
  longest = with_spikes(60_000)
  expect json.try_decode<Tiling>(json.encode(longest)) == longest
  expect with_spikes(60_001) fails Refusal.too_far
  expect with_top([(1000, 70_000)]) fails Refusal.collision(:first, _, [_, _])
}
