import test_tabs { css, open_tab }

import ./driver { beak, begin, caption, draw, first_name, open_squares, path_at, shares }

with test_tabs

test "a creature's name and color are its own, and the page uses them" {
  tab = open_squares()
  tab.type(first_name, "Heron")
  tab.type("Name of the second creature", " ")
  tab.type("Color of the second creature", "#aa3300")
  draw(tab, beak)
  expect caption(tab) == "Heron gained 3.5% of the page, and The second gave up exactly that."
  expect tab.attribute(css(".tiles .body.second"), "fill") == "#aa3300ff"
  expect tab.attribute(css(".tiles .body.first"), "fill") == "#f6e3bdff"
}

test "typing a name is one step to undo" {
  tab = open_squares()
  draw(tab, beak)
  for typed in ["H", "He", "Hen"] { tab.type(first_name, typed) }
  tab.click("Undo")
  expect tab.value(first_name) == "Day" and shares(tab) == ["53.5%", "46.5%"]
}

test "a run of colors for one creature is one step to undo" {
  tab = open_squares()
  (day, night) = ("Color of the first creature", "Color of the second creature")
  for color in ["#aa0000", "#bb0000"] { tab.type(day, color) }
  tab.type(night, "#0000cc")
  tab.click("Undo")
  expect tab.value(day) == "#bb0000" and tab.value(night) == "#23808f"
  tab.click("Undo")
  expect tab.value(day) == "#f6e3bd"
}

test "a change in another tab replaces the design, and ends the stroke and the history here" {
  tab = open_squares()
  other = open_tab("/")
  begin(tab, beak)
  other.click("Quarter turn")
  tab.pointer_up()
  expect path_at(tab, ".tiles .body.first") == "M0.0,0.0 3000.0,0.0 3000.0,3000.0Z"
  expect tab.is_disabled("Undo")
}

test "after a change in another tab, Undo goes back to that tab's design and no farther" {
  (tab, other) = (open_tab("/"), open_tab("/"))
  tab.type(first_name, "Heron")
  tab.type("Name of the second creature", "Carp")
  tab.click("Undo")
  if each(false, true) { tab.type(first_name, "Egret") }
  other.type(first_name, "Crane")
  expect tab.is_disabled("Undo") and tab.is_disabled("Redo")

  tab.type(first_name, "Wren")
  tab.click("Undo")
  expect tab.value(first_name) == "Crane" and tab.is_disabled("Undo")
}
