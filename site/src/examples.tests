import ./helpers { covers_once }
import ./vector { Bounds }

test "each example covers the page" {
  for example in all {
    expect covers_once(example.tiling, Bounds.around([
      Vector(-3001.0, -2903.0), Vector(4007.0, 3511.0),
    ]))
  }
}
