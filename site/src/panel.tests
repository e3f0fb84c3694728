import json
import test_tabs { BrowserTab, css, open_tab }

import ./design { Design }
import ./driver {
  choose, copy_of_design, enter, first_name, make_heron, open_copy, open_squares, shelved,
}

fn settings(tab: BrowserTab) -> List<Text> {
  tab.click("Panel")
  found = Measure.all.map(measure => tab.value(measure.label))
  tab.click("Close")
  found
}

fn width(tab: BrowserTab) -> Text { copy settings(tab)[0] }

fn set(tab: BrowserTab, label: Str, entry: Str) {
  tab.click("Panel")
  enter(tab, label, entry)
  tab.click("Close")
}

fn is_ticked(tab: BrowserTab) -> Bool {
  tab.click("Panel")
  found = tab.is_checked("Join small pieces")
  tab.click("Close")
  found
}

fn toggle(tab: BrowserTab) {
  for label in ["Panel", "Join small pieces", "Close"] { tab.click(label) }
}

const first_values: List<Text> = ["400", "300", "60", "0", "0"]

test "a design reads back with its panel" (panel: Panel) {
  var design = Design.plain(:flip)
  design.panel.value = panel
  expect json.try_decode<Design>(json.encode(design)) == design
}

test "a file whose panel is out of range isn't read" {
  var design = Design.plain(:flip)
  design.panel.value.tile_size = 20
  expect json.try_decode<Design>(json.encode(design).replace(`size":20`, `size":19`)) is none
}

test "each setting has a field of its own, and is a step to undo" with test_tabs {
  set_time_limit(2m)
  tab = open_tab("/")
  expect settings(tab) == first_values
  entries: List<Text> = ["3000", "50", "300", "-1000", "1000"]
  for i, measure in Measure.all { set(tab, measure.label, entries[i]) }
  expect settings(tab) == entries
  tab.click("Undo")
  expect settings(tab) == entries[..4].list() + ["0"]
}

test "a new measure is a step to undo, and changes of 1 mm join that step" with test_tabs {
  tab = open_tab("/")
  tab.click("Panel")
  for entry in ["500", "450", "451", "452"] { enter(tab, "Width", entry) }
  tab.click("Close")
  tab.click("Undo")
  expect width(tab) == "500"
}

test "a bad entry changes nothing, and the page says what's allowed" with test_tabs {
  set_time_limit(2m)
  tab = open_tab("/")
  before = copy_of_design(tab)
  tab.click("Panel")
  for entry in ["49", "3001", "60.5", ""] {
    // It's typed a key at a time.
    for size in 1..entry.size { tab.type("Width", entry.first_bytes(size).replace(".", "")) }
    enter(tab, "Width", entry)
    expect tab.is_visible("Width must be a whole number of millimeters, from 50 to 3000.")
    expect tab.value("Width") == "400"
  }

  enter(tab, "Height", "0300")
  expect tab.count(css("dialog .alert")) == 0
  tab.click("Close")
  expect copy_of_design(tab) == before and tab.is_disabled("Undo")
}

test "the settings are undone, kept, copied and shelved with their design" with test_tabs {
  set_time_limit(2m)
  tab = open_squares()
  make_heron(tab)
  set(tab, "Width", "450")
  tab.click("Undo")
  expect width(tab) == "400"
  tab.click("Redo")
  expect width(tab) == "450" and width(open_tab("/")) == "450"
  tab.reload()
  expect width(tab) == "450"

  kept = copy_of_design(tab)
  tab.click("Slide")
  expect width(tab) == "400"
  choose(tab, 0)
  expect width(tab) == "450"
  tab.click("Slide")
  open_copy(tab, kept)
  expect width(tab) == "450"
}

test "so is the box for joining" with test_tabs {
  set_time_limit(2m)
  tab = open_squares()
  make_heron(tab)
  toggle(tab)
  tab.click("Undo")
  expect not is_ticked(tab) and tab.value(first_name) == "Heron"
  tab.click("Redo")
  expect is_ticked(tab) and is_ticked(open_tab("/"))
  tab.reload()
  expect is_ticked(tab)

  kept = copy_of_design(tab)
  tab.click("Slide")
  expect not is_ticked(tab)
  choose(tab, 0)
  expect is_ticked(tab)
  tab.click("Slide")
  open_copy(tab, kept)
  expect is_ticked(tab)

  // Each click is a step of its own.
  for _ in 0..2 { toggle(tab) }
  tab.click("Undo")
  expect not is_ticked(tab)
}

test "a plain floor with a panel of its own is shelved" with test_tabs {
  tab = open_tab("/")
  tab.click("Slide")
  set(tab, "Shift down", "5")
  tab.click("Flip")
  expect shelved(tab) == ["Day & Night"]
}

test "the size of the sheets is no part of the design, and lasts until a reload" with test_tabs {
  tab = open_tab("/")
  tab.click("Panel")
  tab.type("Sheet size", "large")
  expect tab.texts(css(".settings option:checked")) == ["600 × 400 mm"]
  tab.click("Close")
  expect tab.is_disabled("Undo")

  tab.click("Bat & Ghost")
  expect shelved(tab).is_empty()
  tab.click("Panel")
  expect tab.value("Sheet size") == "large"

  tab.reload()
  tab.click("Panel")
  expect tab.value("Sheet size") == "a4"
}

// As it was written before there were panels.
const old_heron = """
  \{"tiling":\{"floor":"half_turn","paths":[[\{"x":0,"y":0},\{"x":400,"y":0},\{"x":600,"y":-700},
  \{"x":1200,"y":0},\{"x":2000,"y":0}],[\{"x":2000,"y":0},\{"x":2000,"y":2000}],
  [\{"x":2000,"y":2000},\{"x":0,"y":2000}],[\{"x":0,"y":2000},\{"x":0,"y":0}]]},
  "first":\{"name":"Heron","color":"#f6e3bd","details":[]},
  "second":\{"name":"Night","color":"#23808f","details":[]}}
  """.replace("\n", "")

test "an older design has the first values, and isn't shelved a second time" with test_tabs {
  set_time_limit(2m)
  tab = open_tab("/")
  tab.store(:unsent, "shelf/old", old_heron)
  tab.reload()
  if each(true, false) { choose(tab, 0) } else { open_copy(tab, old_heron) }
  expect settings(tab) == first_values and copy_of_design(tab) == old_heron
  tab.click("Slide")
  expect shelved(tab) == ["Heron & Night"]
}

test "a design from before the box opens unticked, and isn't shelved a second time" with test_tabs {
  set_time_limit(2m)
  text = old_heron.replace("[]}}", `[]},"height":350,"tile_size":100}`)
  tab = open_tab("/")
  tab.store(:unsent, "shelf/old", text)
  tab.reload()
  choose(tab, 0)
  expect not is_ticked(tab) and settings(tab)[1] == "350" and copy_of_design(tab) == text
  tab.click("Slide")
  expect shelved(tab) == ["Heron & Night"]
}
