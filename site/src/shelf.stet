// The designs that have been put aside, which all tabs share. Each has a key of its own that's
// written once, so neither damage to one nor a write in another tab can cost the rest.
import json
import page
import storage

import ./design { Design }
import ./order { arranged, to_front }

pub const prefix = "shelf/"
const order_key = "shelf-order"

// `design` is none if the text can't be read. An entry keeps its number in this tab as it moves, so
// that its picture isn't drawn again.
pub data Entry { key number: Int, id: Text, text: Text, design: Design? }

// The newest is first.
pub var entries = read_entries([])

live other_tabs = storage.watch("shelf", on.outside_change: refresh())

fn refresh() { @entries = read_entries(@entries) }

fn ids() -> List<Text> { Storage.keys(:unsent).filter(key => key.starts_with(prefix)) }

// It's slow to check a design's outlines, so those that are `known` aren't read again.
fn read_entries(known: [Entry]) -> List<Entry> {
  order = json.try_decode<List<Text>>(Storage.get(:unsent, order_key) else "[]") else []
  var found = List<Entry>(), last_number = known.map(entry => entry.number).max() else 0
  for id in arranged(ids(), order) {
    text = Storage.get(:unsent, id) else continue

    // Two tabs can shelve one design at the same moment.
    if found.any(entry => entry.text == text) { continue }
    if known.first_where(entry => entry.text == text) is some(entry) {
      found.push(Entry { ..entry, id })
    } else {
      last_number += 1
      found.push(Entry { number: last_number, id, text, design: json.try_decode<Design>(text) })
    }
  }

  found
}

// Puts a design's text at the front. Returns false if the browser has no room for it.
pub fn put(text: Str) -> Bool {
  // It removes nothing.
  claim before Storage.set(_, _, value) { value is not none }

  refresh()
  id = id_of(text) else store(text) else return false

  // The design is safe by now, even if there's no room to say where it stands.
  _ = Storage.set(:unsent, order_key, json.encode(to_front(@entries.map(entry => entry.id), id)))
  refresh()
  true
}

fn id_of(text: Str) -> Text? {
  for id in ids() {
    if Storage.get(:unsent, id) == text { return id }
  }

  none
}

fn store(text: Str) -> Text? {
  id = "{prefix}{page.uuid()}"
  if Storage.set(:unsent, id, text) { id } else { none }
}

pub fn remove(text: Str) {
  for id in ids() {
    if Storage.get(:unsent, id) == text { _ = Storage.set(:unsent, id, none) }
  }

  refresh()
}
