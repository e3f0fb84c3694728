// The settings of a panel, which is a rectangle of the pattern. They're in whole millimeters.
import json { Json }

pub type Length = Int where 50 <= it <= 3000
pub type TileSize = Int where 20 <= it <= 300
pub type Shift = Int where -1000 <= it <= 1000

// `tile_size` is the shortest distance between two pins of a tile. The shifts move the pattern.
pub data Panel {
  width: Length = 400,
  height: Length = 300,
  tile_size: TileSize = 60,
  shift_right: Shift = 0,
  shift_down: Shift = 0,
  joins_small: Bool = false,
}

// The shelf tells designs apart by their text. A setting that has its first value isn't written, so
// a design from before there were panels still has the same text.
pub Panel is Json { omits_defaults = true }

pub table Measure | label: Str    | least: Int | most: Int {
  width           | "Width"       | 50         | 3000
  height          | "Height"      | 50         | 3000
  tile_size       | "Tile size"   | 20         | 300
  shift_right     | "Shift right" | -1000      | 1000
  shift_down      | "Shift down"  | -1000      | 1000
}

pub fn Measure.rule(self) -> Text {
  "{@label} must be a whole number of millimeters, from {@least} to {@most}."
}

pub fn Panel.get(self, measure: Measure) -> Int {
  match measure {
    :width => @width
    :height => @height
    :tile_size => @tile_size
    :shift_right => @shift_right
    :shift_down => @shift_down
  }
}

pub fn Panel.changed(self, measure: Measure, millimeters: Int) -> Panel? {
  // What's taken is just what the page says is allowed, and it changes no other setting.
  claim (result is not none) == (measure.least <= millimeters <= measure.most)
  claim if result is some(after) { after.joins_small == @joins_small }
  claim if result is some(after) {
    every other: Measure {
      after.get(other) == if other == measure { millimeters } else { @get(other) }
    }
  }

  match measure {
    :width => Panel { ..self, width: try Length.of(millimeters) }
    :height => Panel { ..self, height: try Length.of(millimeters) }
    :tile_size => Panel { ..self, tile_size: try TileSize.of(millimeters) }
    :shift_right => Panel { ..self, shift_right: try Shift.of(millimeters) }
    :shift_down => Panel { ..self, shift_down: try Shift.of(millimeters) }
  }
}

pub fn Panel.in_words(self) -> Text {
  var words = "{@width} × {@height} mm, tile size {@tile_size} mm"
  if @shift_right != 0 or @shift_down != 0 {
    words.add(", shifted {@shift_right} mm right and {@shift_down} mm down")
  }

  words
}
