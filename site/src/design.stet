// All that a person has made: the tiling, and the two creatures who live in it.
import colors { Color }

import ./detail { Detail }
import ./floor { Floor }
import ./tiling { Role, Tiling }

pub data Creature { name: Text, color: Color, details: List<Detail> = [] }

pub data Design { tiling: Tiling, first: Creature, second: Creature }

pub fn Design.plain(floor: Floor) -> Design {
  Design {
    tiling: Tiling.plain(floor),
    first: Creature { name: "Day", color: colors.rgb(0xf6, 0xe3, 0xbd) },
    second: Creature { name: "Night", color: colors.rgb(0x23, 0x80, 0x8f) },
  }
}

pub fn Design.creature(self, role: Role) -> edit Creature {
  if role == :first { @first } else { @second }
}

pub fn Design.name(self, role: Role) -> Text { @creature(role).name }
