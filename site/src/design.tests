import ./helpers { Dent, dented }

test "a design reads back as it was saved" (floor: Floor, dents: List<Dent>) {
  design = Design { ..Design.plain(floor), tiling: dented(floor, dents) }
  expect json.try_decode<Design>(json.encode(design)) == design
}

// A saved design of squares, with one more point in its top edge.
fn with_point(x: Int, y: Int) -> Design? {
  top = `[{"x":0,"y":0},`
  json.try_decode<Design>(
    json.encode(Design.plain(:half_turn)).replace(top, top + "\{\"x\":{x},\"y\":{y}},")
  )
}

test "a saved design that breaks a rule isn't read" {
  expect with_point(1000, 1000)?.tiling.share(:first) == 375
  expect with_point(1000, 2500) is none
  expect with_point(1000, Int.max_value()) is none
}

test "a design that an earlier version saved is still read" {
  saved = """
    \{"tiling":\{"floor":"quarter_turn","paths":[
    [\{"x":0,"y":0},\{"x":1500,"y":-600},\{"x":3000,"y":0}],
    [\{"x":3000,"y":0},\{"x":3000,"y":3000}],[\{"x":3000,"y":3000},\{"x":0,"y":0}]]},
    "first":\{"name":"Day","color":"#f6e3bdff","details":[
    \{"shape":"eye","ink":"black","points":[\{"x":2000,"y":500}]}]},
    "second":\{"name":"Night","color":"#23808fff","details":[]}}
    """
  design = json.decode<Design>(saved)
  expect design.title() == "Day & Night" and design.first.details.size == 1
  expect design.tiling.share(:first) == 600
}

test "a creature's color is read as solid, however faint its file has it" (alpha: u8, role: Role) {
  design = Design.plain(:slide)
  color = if role == :first { "#f6e3bd" } else { "#23808f" }
  faded = json.encode(design).replace(color, color + Int(alpha).hex(2))
  expect faded != json.encode(design)
  expect json.try_decode<Design>(faded) == design
}
