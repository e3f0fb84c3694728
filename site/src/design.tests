import ./helpers { Dent, dented }

test "a design reads back as it was saved" (floor: Floor, dents: List<Dent>) {
  design = Design { ..Design.plain(floor), tiling: dented(floor, dents) }
  expect json.try_decode<Design>(json.encode(design)) == design
}

// A saved design of squares, with one more point in its top edge.
fn with_point(x: Int, y: Int) -> Design? {
  top = `[{"x":0,"y":0},`
  json.try_decode<Design>(
    json.encode(Design.plain(:half_turn)).replace(top, top + "\{\"x\":{x},\"y\":{y}},")
  )
}

test "a saved design that breaks a rule isn't read" {
  expect with_point(1000, 1000)?.tiling.share(:first) == 375
  expect with_point(1000, 2500) is none
  expect with_point(1000, Int.max_value()) is none
}
