// All that a person has made: the tiling, the two creatures who live in it, and a panel of them.
import colors { Color }
import format { Flat }
import json { Json }

import ./detail { Detail }
import ./floor { Floor }
import ./panel { Panel }
import ./tiling { Role, Tiling }

pub const longest_name = 20

pub type Name = Text where it.char_count() <= longest_name

// A color that nothing shows through, even if it was read from a file that says otherwise.
pub type Solid { pub readonly rgb: Color }
  claim @rgb.alpha() == 255

pub fn Solid.new(color: Color) -> Solid { Solid { rgb: color.with_alpha(255) } }

pub Solid is StandIn {
  fn stand_in(self) -> Color { @rgb }
  fn from_stand_in(take color: Color) -> Solid? { Solid(color) }
}

pub data Creature { name: Name, color: Solid, details: List<Detail> = [] }

pub data Design is Json {
  tiling: Tiling,
  first: Creature,
  second: Creature,
  panel: Flat<Panel> = Flat(Panel {}),
}

pub fn Design.plain(floor: Floor) -> Design {
  Design {
    tiling: Tiling.plain(floor),
    first: Creature { name: "Day", color: Solid(colors.rgb(0xf6, 0xe3, 0xbd)) },
    second: Creature { name: "Night", color: Solid(colors.rgb(0x23, 0x80, 0x8f)) },
  }
}

pub fn Design.creature(self, role: Role) -> edit Creature {
  if role == :first { @first } else { @second }
}

// What to call a creature, even if its name has been rubbed out.
pub fn Design.name(self, role: Role) -> Text {
  name = @creature(role).name.trim()
  if name.is_empty() { "The {role.name}" } else { name }
}

pub fn Design.title(self) -> Text { "{@name(:first)} & {@name(:second)}" }

// A name that tells the two apart, even if they've been given the same one.
pub fn Design.distinct_name(self, role: Role) -> Text {
  name = @name(role)
  if name == @name(role.partner()) { "{name} ({role.name})" } else { name }
}
