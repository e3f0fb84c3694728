import test_tabs { css, open_tab }

import ./driver { beak, begin, caption, draw, first_name, shares }

with test_tabs

test "the example in README.md goes as it says, from a plain floor to saved templates" {
  tab = open_tab("/")
  tab.resize(1328, 1000)
  expect tab.value(first_name) == "Bird"
  tab.click("Half turn")
  expect tab.value(first_name) == "Day" and shares(tab) == ["50.0%", "50.0%"]

  begin(tab, beak)
  expect caption(tab) == "Let go to splice it in."
  tab.pointer_up()
  expect caption(tab) == "Day gained 3.5% of the page, and Night gave up exactly that."

  tab.click("Eye")
  expect caption(tab) == "Click inside a creature to give it an eye, or drag to choose the size."
  draw(tab, [(600, 500)])
  expect tab.count(css(".tiles .details.first path")) == 4

  tab.click("Templates")
  tab.click("Download SVG")
  [file] = tab.downloads() else panic("there should be one download")
  expect file.name == "Day & Night templates.svg"
  expect file.text().contains(`width="210mm" height="297mm"`)
  expect file.text()
    .contains("Cut as many of one as of the other, and join edges with the same letter.")
}
