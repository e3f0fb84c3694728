import test_tabs { css }

import ./driver { beak, begin, draw, open_squares, shares }

with test_tabs

test "a number key picks a tool, unless it's typed into a name" {
  tab = open_squares()
  tab.press("5")
  expect tab.texts(css(".tool[aria-pressed=true]")) == ["Eye"]
  tab.press_in("Name of the first creature", "2")
  expect tab.texts(css(".tool[aria-pressed=true]")) == ["Eye"]
}

test "the usual keys undo and redo" {
  tab = open_squares()
  draw(tab, beak)
  tab.press("ctrl+z")
  expect shares(tab) == ["50.0%", "50.0%"]
  tab.press(each("ctrl+shift+z", "ctrl+y"))
  expect shares(tab) == ["53.5%", "46.5%"]
}

test "Undo in the middle of a pull ends it, so it can't bring back what was undone" {
  tab = open_squares()
  draw(tab, beak)
  tab.click("Pull")
  begin(tab, [(1000, 2000), (1000, 2500)])
  tab.press("ctrl+z")
  tab.pointer_up()
  expect shares(tab) == ["50.0%", "50.0%"] and tab.is_enabled("Redo")
}

test "changing tools in the middle of a stroke drops it" {
  tab = open_squares()
  begin(tab, beak)
  tab.press("3")
  tab.pointer_up()
  expect shares(tab) == ["50.0%", "50.0%"] and tab.count(css(".tiles .details path")) == 0
}

test "Undo works just after drawing, even if a name had the focus before" {
  tab = open_squares()
  tab.type("Name of the first creature", "Heron")
  draw(tab, beak)
  tab.press("ctrl+z")
  expect shares(tab) == ["50.0%", "50.0%"] and tab.value("Name of the first creature") == "Heron"
}
