import test_tabs { css }

import ./driver { beak, draw, open_squares, path_at }

with test_tabs

test "the poster has the outlines that are on the page, on the paper that was chosen" {
  tab = open_squares()
  draw(tab, beak)
  tab.click("Poster")
  tab.type("Paper", "us")
  tab.type("Creatures across", "4")
  expect tab.attribute(css(".sheet"), "viewBox") == "0 0 457.2 609.6"
  tab.click("Download SVG")
  tab.click("Close")

  [file] = tab.downloads() else panic("there should be one download")
  expect file.name == "Day & Night poster.svg"
  expect file.text().contains(`width="457.2mm"`) and file.text().contains(`viewBox="-4200.0 `)
  expect file.text().contains(path_at(tab, ".tiles .body.first"))
  expect file.text().contains(path_at(tab, ".tiles .body.second"))
}

test "the templates have the beak on one piece and the notch in the other" {
  tab = open_squares()
  draw(tab, beak)
  tab.click("Templates")
  tab.click("Download SVG")

  // The pieces are 2700 and 2000 units high and share 217 mm, so 1000 units is 46.170 mm.
  [file] = tab.downloads() else panic("there should be one download")
  expect file.name == "Day & Night templates.svg"
  expect tab.attribute(css(".sheet .piece:first-of-type"), "href") == "#outline-0"
  expect file.text().contains(path_at(tab, "#outline-0"))
  expect file.text()
    .contains("M58.830,75.319 77.298,75.319 86.532,43.000 114.234,75.319 151.170,75.319 ")
  expect file.text()
    .contains("M58.830,178.660 95.766,178.660 123.468,210.979 132.702,178.660 151.170,178.660 ")
}

test "the poster's slider shows its number" {
  tab = open_squares()
  tab.click("Poster")
  expect tab.texts(css("dialog output")) == ["8"]
  tab.type("Creatures across", "13")
  expect tab.texts(css("dialog output")) == ["13"]
}
