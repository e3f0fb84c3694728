test "each floor is tied together in the way that its name says" {
  expect kinds(:slide) == ["slide", "slide", "slide", "slide"]
  expect kinds(:flip) == ["slide", "flip", "flip", "slide"]
  expect kinds(:half_turn) == ["turn", "slide", "turn", "slide"]
  expect kinds(:tumble) == ["flip", "flip", "flip", "slide"]
  expect kinds(:third_turn) == ["turn", "turn", "slide"]
  expect kinds(:quarter_turn) == ["slide", "turn", "turn"]
}

fn kinds(floor: Floor) -> List<Text> { floor.scheme().ties.map(tie => kind(tie.motion)) }

fn kind(motion: Motion) -> Text {
  if motion.flips() { "flip" } else if motion.xx == 1 and motion.yy == 1 { "slide" } else { "turn" }
}

test "one motion and then another is the same as both at once" (floor: Floor, x: i16, y: i16) {
  scheme = floor.scheme()
  for tie in scheme.ties {
    for pair in scheme.pairs {
      expect tie.motion.then(pair).move(Point(x, y)) == pair.move(tie.motion.move(Point(x, y)))
    }
  }
}
