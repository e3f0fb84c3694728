import test_tabs { css }

import ./driver { beak, draw, open_squares, path_at, shares }

with test_tabs

test "a copy that's kept can be opened again" {
  tab = open_squares()
  draw(tab, beak)
  outline = path_at(tab, ".tiles .body.second")
  tab.click("Keep a copy")
  tab.click("Bat & Ghost")

  [file] = tab.downloads() else panic("there should be one download")
  tab.add_file(file.name, "application/json", file.body)
  tab.type(css("input[type=file]"), "Day & Night.json")
  expect path_at(tab, ".tiles .body.second") == outline
}

test "a file whose outlines cross is turned away" {
  tab = open_squares()
  draw(tab, beak)
  tab.click("Keep a copy")
  crossed = tab.downloads()[0].text().replace(`"y":-700`, `"y":2700`)
  tab.add_file("crossed.json", "application/json", crossed.bytes)
  tab.type(css("input[type=file]"), "crossed.json")
  expect tab.is_visible("crossed.json isn’t a pair of creatures that this page can open.")
  expect shares(tab) == ["53.5%", "46.5%"]
}
