// The designs that come with the page. They're built by the same rules as anyone's.
import colors

import ./curve { Knot, knots, through }
import ./design { Creature, Design, Solid }
import ./detail { Detail, Ink, Shape }
import ./floor { Floor, chord }
import ./layout { to_grid, to_page }
import ./tiling { Tiling }
import ./vector { Vector }

pub const all: List<Design> = [birds, bats, foxes]

// Each edge is given by the knots between its two corners.
fn tiling(floor: Floor, edges: [Str]) -> Tiling {
  paths = List.filled_by(edges.size, i => {
    ends = chord(floor.scheme().corners, i)
    (from, to) = (Knot { at: to_page(floor, ends.from) }, Knot { at: to_page(floor, ends.to) })
    through([from] + knots(edges[i]) + [to]).map(at => to_grid(floor, at))
  })

  Tiling(floor, paths) catch _ { panic("an example breaks the rules") }
}

fn details(floor: Floor, rows: [(Shape, Ink, Str)]) -> List<Detail> {
  rows.map(((shape, ink, text)) => {
    Detail { shape, ink, points: through(knots(text)).map(at => to_grid(floor, at)) }
  })
}

// A plain floor with a flag on each of the first creatures, to show which way they face.
pub fn flagged(floor: Floor) -> Design {
  var design = Design.plain(floor)
  corners = floor.scheme().corners.map(corner => to_page(floor, corner))
  middle =
    Vector(corners.sum(corner => corner.x), corners.sum(corner => corner.y)) / F64(corners.size)
  flag = knots("-34,62 -34,-62 58,-24 -10,10 -10,62").map(knot => to_grid(floor, middle + knot.at))
  design.first.details.push(Detail { shape: :patch, ink: :coral, points: flag })
  design
}

const birds = Design {
  tiling: tiling(:slide, [
    "36,-130 52,-90 46,-42! 64,-70 94,-85 122,-78 138,-60! 174,-47! 141,-35! 146,-18",
    "144,42 126,88 102,136 70,164 34,162",
    "-10,114 -36,80 -74,60! -100,58 -128,64! -126,44 -134,20",
    "-112,-2 -74,-16! -48,-40 -36,-66! -54,-86! -32,-98! -62,-122! -50,-138! -26,-148",
  ]),
  first: Creature {
    name: "Bird",
    color: Solid(colors.rgb(0xf6, 0xe3, 0xbd)),
    details: details(:slide, [
      (:patch, :gold, "-74,-16! -80,-150! 54,-160! 54,-90! 46,-42! 30,6 -20,16 -74,-16"),
      (:patch, :coral, "138,-64! 180,-47! 141,-31! 131,-47!"),
      (:patch, :white, "146,-16! 104,4 76,56 50,116 0,150! 90,180! 160,60!"),
      (:line, :black, "-36,-66 -10,-52 6,-24"),
      (:line, :black, "-32,-98 0,-86 22,-52"),
      (:line, :black, "-50,-130 -4,-120 28,-88"),
      (:line, :black, "-134,20 -104,23 -74,20"),
      (:line, :black, "-126,44 -102,41 -76,40"),
      (:line, :black, "-34,48 0,70 38,56"),
      (:line, :black, "-12,86 14,96 38,86"),
      (:line, :gold, "106,34 112,44 124,40"),
      (:line, :gold, "92,70 98,80 110,76"),
      (:line, :gold, "76,106 82,116 94,112"),
      (:eye, :black, "110,-54 121,-54"),
    ]),
  },
  second: Creature {
    name: "Fish",
    color: Solid(colors.rgb(0x23, 0x80, 0x8f)),
    details: details(:slide, [
      (:patch, :light, "150,-6! 182,20! 176,62! 152,68 126,86!"),
      (:patch, :light, "-6,146! 72,158! 86,188 84,220! 44,266! 30,190!"),
      (:patch, :light, "138,264! 176,250! 196,268 200,304! 140,310!"),
      (:patch, :light, "188,192! 162,172 124,188! 152,210 188,192"),
      (:line, :white, "212,86 194,130 198,182 222,228"),
      (:line, :light, "166,84 156,96 166,110"),
      (:line, :light, "146,108 136,120 146,134"),
      (:line, :light, "172,120 162,132 172,146"),
      (:line, :light, "124,140 114,152 124,166"),
      (:line, :black, "34,169 54,180 74,184"),
      (:line, :black, "52,224 62,208 76,200"),
      (:line, :black, "155,24 157,44 153,62"),
      (:line, :black, "156,288 166,278 182,272"),
      (:eye, :black, "246,114 263,114"),
    ]),
  },
}

const bats = Design {
  tiling: tiling(:flip, [
    "16,-146! 30,-166 48,-178! 52,-150 46,-122! 48,-96 34,-66! 66,-72 98,-100! 132,-74 146,-40",
    "118,8 96,34 90,72! 66,62 44,72 32,98! 14,116",
    "-14,116 -32,98! -44,72 -66,62 -90,72! -96,34 -118,8",
    "-122,-22 -108,-56 -84,-84! -60,-66 -34,-66! -48,-96 -46,-122! -52,-150 -48,-178! -30,-166 -16,-146!",
  ]),
  first: Creature {
    name: "Bat",
    color: Solid(colors.rgb(0x5b, 0x47, 0x94)),
    details: details(:flip, [
      (:patch, :shade, "34,-66! 98,-110! 160,-70! 160,80! 32,98! 40,10"),
      (:patch, :shade, "-34,-66! -84,-94! -160,-10! -90,80! -32,98! -40,10"),
      (:patch, :light, "0,-54! 20,-30 24,16 14,64 0,84! -14,64 -24,16 -20,-30 0,-54"),
      (:patch, :rose, "25,-146! 44,-167! 42,-137!"),
      (:patch, :rose, "-25,-146! -44,-167! -42,-137!"),
      (:patch, :white, "7,-89! 12,-75! 17,-91!"),
      (:patch, :white, "-7,-89! -12,-75! -17,-91!"),
      (:eye, :black, "19,-117 31,-117"),
      (:eye, :black, "-19,-117 -31,-117"),
      (:line, :white, "-22,-94 0,-88 22,-94"),
      (:line, :light, "98,-96 100,-20 88,66"),
      (:line, :light, "98,-96 62,-10 34,88"),
      (:line, :light, "-84,-80 -92,-10 -88,66"),
      (:line, :light, "-84,-80 -58,0 -34,88"),
    ]),
  },
  second: Creature {
    name: "Ghost",
    color: Solid(colors.rgb(0xf4, 0xf0, 0xe8)),
    details: details(:flip, [
      (:eye, :black, "134,58 149,58"),
      (:eye, :black, "174,56 189,56"),
      (:patch, :black, "154,90 168,102 168,124 155,134 142,122 142,101 154,90"),
      (:patch, :rose, "116,82 126,88 116,96 106,88 116,82"),
      (:patch, :rose, "192,80 202,86 192,94 182,86 192,80"),
      (:line, :shade, "100,134 104,166 96,200"),
      (:line, :shade, "200,134 196,160 202,186"),
      (:line, :shade, "148,170 156,212 152,262"),
    ]),
  },
}

const foxes = Design {
  tiling: tiling(:third_turn, [
    "34,11 82,26 149,34! 148,56! 176,60! 172,97! 205,108 242,128",
    "228,171 182,172 154,167! 138,187 117,203 93,213 68,217! 58,244 34,283",
    "-10,274 -9,232 -2,197! -36,182! -26,156! -45,146! -18,84 -8,35",
  ]),
  first: Creature {
    name: "Fox",
    color: Solid(colors.rgb(0xe8, 0x84, 0x3a)),
    details: details(:third_turn, [
      (:patch, :white, "10,17! 17,-10! 157,25! 182,59! 129,80 78,75 39,47"),
      (:patch, :white, "10,17! -17,10! -57,149! -40,187! 5,152 26,105 21,57"),
      (:patch, :black, "249,152! 201,124 176,120! 172,150! 210,156"),
      (:patch, :black, "7,292! 7,236 16,212! 44,224! 30,260"),
      (:eye, :black, "114,110 126,103"),
      (:eye, :black, "38,154 26,161"),
      (:patch, :black, "-2,-3! 30,8! 32,28 23,40 8,42 -8,30!"),
      (:line, :shade, "108,187 92,159"),
      (:line, :shade, "89,194 83,172"),
      (:line, :shade, "123,174 107,158"),
    ]),
  },
  second: Creature {
    name: "Elephant",
    color: Solid(colors.rgb(0xa9, 0xb8, 0xcc)),
    details: details(:third_turn, [
      (:patch, :rose, "262,-70 222,-76 212,-102 246,-128 278,-122 290,-92 262,-70"),
      (:patch, :rose, "262,70 222,76 212,102 246,128 278,122 290,92 262,70"),
      (:patch, :white, "196,-20! 168,-24 140,-33! 168,-38 196,-36! 200,-28"),
      (:patch, :white, "196,20! 168,24 140,33! 168,38 196,36! 200,28"),
      (:line, :black, "190,-62 244,-52 306,-54"),
      (:line, :black, "190,62 244,52 306,54"),
      (:eye, :black, "226,-26 226,-38"),
      (:eye, :black, "226,26 226,38"),
      (:line, :shade, "150,16 146,0 150,-16"),
      (:line, :shade, "122,22 117,0 122,-22"),
      (:line, :shade, "94,18 90,0 94,-18"),
      (:line, :shade, "66,14 63,0 66,-14"),
    ]),
  },
}

// Whether a design has any of a person's work in it, and isn't just as the page offers it.
pub fn is_own(design: Design) -> Bool {
  not all.has(design) and design != Design.plain(design.tiling.floor)
}
