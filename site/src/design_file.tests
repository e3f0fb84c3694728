import test_tabs { css, open_tab }

import ./detail { Detail }
import ./driver { beak, draw, open_copy, open_squares, path_at, shares }
import ./geometry { Point }

with test_tabs

test "a copy that's kept can be opened again" {
  tab = open_squares()
  draw(tab, beak)
  outline = path_at(tab, ".tiles .body.second")
  tab.click("Keep a copy")
  tab.click("Bat & Ghost")

  [file] = tab.downloads() else panic("there should be one download")
  expect file.name == "Day & Night.json"
  open_copy(tab, file.text(), name: file.name)
  expect path_at(tab, ".tiles .body.second") == outline
}

test "a file whose outlines cross is turned away" {
  tab = open_squares()
  draw(tab, beak)
  tab.click("Keep a copy")
  crossed = tab.downloads()[0].text().replace(`"y":-700`, `"y":2700`)
  open_copy(tab, crossed, name: "crossed.json")
  expect tab.is_visible("crossed.json isn’t a pair of creatures that this page can open.")
  expect shares(tab) == ["53.5%", "46.5%"]
}

// Plain squares called Heron, with lines of a thousand points each.
fn scribbled(lines: Size) -> Design {
  var design = Design.plain(:half_turn)
  design.first.name = "Heron"
  points = List.filled_by(1000, i => Point(1000 + i, 1000 + i % 7))
  design.first.details = List.filled(lines, Detail { shape: :line, ink: :black, points })
  design
}

test "a copy of a design that has outgrown the browser's storage can be opened" {
  set_time_limit(2m)
  copied = json.encode(scribbled(270))
  expect copied.size > 5 * 1024 * 1024

  tab = open_tab("/")
  open_copy(tab, copied)
  expect tab.value("Name of the first creature") == "Heron"
}

test "the bar of shares is as solid as the creatures, whatever their file says" {
  faded = json.encode(Design.plain(:slide)).replace("#f6e3bd", "#f6e3bd00")
  tab = open_tab("/")
  open_copy(tab, faded)
  expect tab.attribute(css(".tiles .body.first"), "fill") == "#f6e3bdff"
  expect tab.attribute(css(".bar i:first-child"), "style")?.contains("rgb(246, 227, 189)") == true
}
