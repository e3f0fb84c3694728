// Where the browser may have a design, apart from the shelf.
import page { StorageArea }

// Every key here begins with this one, so watching it watches them all.
pub const design_key = "design"

const set_aside_key = "{design_key}.unread"

// The open design is saved in `kept`. Only its area outlasts a browser that's killed, and any other
// can lose a minute's work. Earlier versions of the page saved in `kept_earlier`, and set aside any
// text that they couldn't read.
pub table Place     | area: StorageArea | key_name: Str {
  kept              | :unsent           | design_key
  set_aside         | :unsent           | set_aside_key
  kept_earlier      | :local            | design_key
  set_aside_earlier | :local            | set_aside_key
}

pub fn Place.text(self) -> Text? { Storage.get(@area, @key_name) }

// Returns false if the browser refuses.
pub fn Place.clear(self) -> Bool { Storage.set(@area, @key_name, none) }
