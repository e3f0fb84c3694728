import test_tabs { css }

import ./driver { beak, draw, open_squares, path_at }

with test_tabs

test "the poster has the outlines that are on the page, on the paper that was chosen" {
  tab = open_squares()
  draw(tab, beak)
  tab.click("Poster")
  tab.type("Paper", "us")
  tab.type("Creatures across", "4")
  tab.click("Download SVG")
  tab.click("Close")

  [file] = tab.downloads() else panic("there should be one download")
  expect file.name == "Day & Night poster.svg"
  expect file.text().contains(`width="457.2mm"`) and file.text().contains(`viewBox="-4200.0 `)
  expect file.text().contains(path_at(tab, ".tiles .body.first"))
  expect file.text().contains(path_at(tab, ".tiles .body.second"))
}
