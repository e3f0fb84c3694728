import json
import test_tabs { BrowserTab, TabStorageArea, becomes_true, css, open_blank_tab, open_tab, wait }

import ./driver {
  beak, begin, caption, copy_of_design, draw, first_name, kill_and_reopen, open_squares, path_at,
  says_unsaved, shares, stage,
}

with test_tabs

test "a creature's name and color are its own, and the page uses them" {
  tab = open_squares()
  tab.type(first_name, "Heron")
  tab.type("Name of the second creature", " ")
  tab.type("Color of the second creature", "#aa3300")
  draw(tab, beak)
  expect caption(tab) == "Heron gained 3.5% of the page, and The second gave up exactly that."
  expect tab.attribute(css(".tiles .body.second"), "fill") == "#aa3300ff"
  expect tab.attribute(css(".tiles .body.first"), "fill") == "#f6e3bdff"
}

test "typing a name is one step to undo" {
  tab = open_squares()
  draw(tab, beak)
  for typed in ["H", "He", "Hen"] { tab.type(first_name, typed) }
  tab.click("Undo")
  expect tab.value(first_name) == "Day" and shares(tab) == ["53.5%", "46.5%"]
}

test "a run of colors for one creature is one step to undo" {
  tab = open_squares()
  (day, night) = ("Color of the first creature", "Color of the second creature")
  for color in ["#aa0000", "#bb0000"] { tab.type(day, color) }
  tab.type(night, "#0000cc")
  tab.click("Undo")
  expect tab.value(day) == "#bb0000" and tab.value(night) == "#23808f"
  tab.click("Undo")
  expect tab.value(day) == "#f6e3bd"
}

test "the design is still there after a reload, as it was last undone" {
  tab = open_squares()
  draw(tab, beak)
  tab.type(first_name, "Heron")
  tab.click("Eye")
  draw(tab, [(500, 500)])
  draw(tab, [(1500, 500)])
  tab.click("Undo")
  outline = path_at(tab, ".tiles .body.second")

  tab.reload()
  expect path_at(tab, ".tiles .body.second") == outline
  expect tab.value(first_name) == "Heron" and tab.count(css(".tiles .details path")) == 4
}

type Work = stroke | detail | name | color | example | undo | redo

fn carry_out(tab: BrowserTab, work: Work) {
  match work {
    :stroke => draw(tab, [(400, 2000), (600, 2500), (1200, 2000)])
    :detail => {
      tab.click("Eye")
      draw(tab, [(500, 500)])
    }
    :name => tab.type(first_name, "Heron")
    :color => tab.type("Color of the second creature", "#aa3300")
    :example => tab.click("Bat & Ghost")
    :undo => tab.click("Undo")
    :redo => for button in ["Undo", "Redo"] { tab.click(button) }
  }
}

test "every kind of work outlasts a browser that's killed" {
  set_time_limit(4m)
  tab = open_squares()
  draw(tab, beak)
  carry_out(tab, each(Work.all))
  made = copy_of_design(tab)
  kill_and_reopen(tab)
  expect copy_of_design(tab) == made
}

test "after every kind of work that can't be saved, the page says so for as long as that lasts" {
  set_time_limit(4m)
  tab = open_squares()
  tab.set_storage_full(true)
  tab.type(first_name, "Stork and a long name")
  carry_out(tab, each(Work.all))
  if tab.is_visible("Go on without it") { tab.click("Go on without it") }
  wait(1m)
  made = copy_of_design(tab)
  expect says_unsaved(tab) == (tab.stored(:unsent, "design") != made)

  tab.set_storage_full(false)
  tab.type(first_name, "Crane")
  expect not says_unsaved(tab)
}

test "a design that an earlier version kept is opened, until there's a newer one" {
  var earlier = Design.plain(:flip)
  earlier.first.name = "Heron"
  tab = open_blank_tab()
  tab.store(:local, "design", json.encode(earlier))
  tab.visit("/")
  expect copy_of_design(tab) == json.encode(earlier)

  tab.type(first_name, "Crane")
  tab.reload()
  expect tab.value(first_name) == "Crane"
}

test "a stroke that reaches across dozens of tiles doesn't cost a person their design" {
  set_time_limit(2m)
  tab = open_squares()
  tab.click("Slide")
  tab.type(first_name, "Heron")
  tab.resize(3200, 800)
  for _ in 0..2 { tab.click("Zoom out") }
  tab.scroll_by(stage(), 1300.0, 0.0)

  // Two edges are drawn out into spikes, one inside the other, so that nothing crosses.
  draw(tab, [
    (0, 1500), (1500, 1100), (64_000, 750), (1500, 400), (1500, 0), (3000, 400), (65_500, 750),
    (3000, 1100), (3000, 1500),
  ])
  expect caption(tab) == "Refused: a creature can’t reach more than about 30 tiles."
  outline = path_at(tab, ".tiles .body.first")

  tab.reload()
  expect tab.value(first_name) == "Heron" and path_at(tab, ".tiles .body.first") == outline
}

test "a change in another tab replaces the design, and ends the stroke and the history here" {
  tab = open_squares()
  other = open_tab("/")
  begin(tab, beak)
  other.click("Quarter turn")
  tab.pointer_up()
  expect path_at(tab, ".tiles .body.first") == "M0.0,0.0 3000.0,0.0 3000.0,3000.0Z"
  expect tab.is_disabled("Undo")
}

test "after a change in another tab, Undo goes back to that tab's design and no farther" {
  (tab, other) = (open_tab("/"), open_tab("/"))
  tab.type(first_name, "Heron")
  tab.type("Name of the second creature", "Carp")
  tab.click("Undo")
  if each(false, true) { tab.type(first_name, "Egret") }
  other.type(first_name, "Crane")
  expect tab.is_disabled("Undo") and tab.is_disabled("Redo")

  tab.type(first_name, "Wren")
  tab.click("Undo")
  expect tab.value(first_name) == "Crane" and tab.is_disabled("Undo")
}

test "whatever is done to the storage, only another design takes the place of the one that's open" {
  set_time_limit(2m)
  tab = open_squares()
  draw(tab, beak)
  made = copy_of_design(tab)
  others: List<Text?> = ["", "null", made.first_bytes(90), made.replace("-700", "2700"), none]
  for area in [TabStorageArea.local, :unsent] {
    for other in others {
      tab.store(area, "design", other)
      wait(1s)
      expect shares(tab) == ["53.5%", "46.5%"] and tab.is_enabled("Undo")
    }
  }

  tab.store(:unsent, "design", made.replace("Day", "Heron"))
  expect becomes_true(1s, () => tab.value(first_name) == "Heron")
}

test "drawing goes on when the browser has no room to keep it" {
  tab = open_squares()
  tab.set_storage_full(true)
  draw(tab, beak)
  expect shares(tab) == ["53.5%", "46.5%"]
}
