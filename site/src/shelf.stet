// The designs that have been put aside, which all tabs share. Each has a key of its own that's
// written once, so neither damage to one nor a write in another tab can cost the rest.
import json
import page
import storage

import ./design { Design }
import ./order { arranged, to_front }

const prefix = "shelf/"
const order_key = "shelf-order"

// `design` is none if the text can't be read.
pub data Entry { key id: Text, text: Text, design: Design? }

// The newest is first.
pub var entries = read_entries([])

live other_tabs = storage.watch("shelf", on.outside_change: refresh())

fn refresh() { @entries = read_entries(@entries) }

// It's slow to check a design's outlines, so those that are `known` aren't read again.
fn read_entries(known: [Entry]) -> List<Entry> {
  keys = Storage.keys(:unsent).filter(key => key.starts_with(prefix))
  order = json.try_decode<List<Text>>(Storage.get(:unsent, order_key) else "[]") else []
  arranged(keys, order).filter_map(id => {
    text = try Storage.get(:unsent, id)
    if known.first_where(entry => entry.id == id and entry.text == text) is some(entry) {
      return copy entry
    }

    Entry { id, text, design: json.try_decode<Design>(text) }
  })
}

// Puts a design's text at the front. Returns false if the browser has no room for it.
pub fn put(text: Str) -> Bool {
  refresh()
  id = id_of(text) else store(text) else return false

  // The design is safe by now, even if there's no room to say where it stands.
  _ = Storage.set(:unsent, order_key, json.encode(to_front(@entries.map(entry => entry.id), id)))
  refresh()
  true
}

fn id_of(text: Str) -> Text? { @entries.first_where(entry => entry.text == text)?.id }

fn store(text: Str) -> Text? {
  id = "{prefix}{page.uuid()}"
  if Storage.set(:unsent, id, text) { id } else { none }
}
