// Saving the open design, while the browser has room. full_storage.tests has the rest.
import test_tabs { TabStorageArea, becomes_true, css, open_blank_tab, open_tab, wait }

import ./driver {
  Work, beak, caption, carry_out, copy_of_design, draw, first_name, kill_and_reopen, open_squares,
  path_at, shares, shelved, stage,
}

with test_tabs

test "the design is still there after a reload, as it was last undone" {
  tab = open_squares()
  draw(tab, beak)
  tab.type(first_name, "Heron")
  tab.click("Eye")
  draw(tab, [(500, 500)])
  draw(tab, [(1500, 500)])
  tab.click("Undo")
  outline = path_at(tab, ".tiles .body.second")

  tab.reload()
  expect path_at(tab, ".tiles .body.second") == outline
  expect tab.value(first_name) == "Heron" and tab.count(css(".tiles .details path")) == 4
}

test "every kind of work outlasts a browser that's killed" {
  set_time_limit(4m)
  tab = open_squares()
  draw(tab, beak)
  carry_out(tab, each(Work.all))
  made = copy_of_design(tab)
  kill_and_reopen(tab)
  expect copy_of_design(tab) == made
}

test "a design that an earlier version kept is opened, until there's a newer one" {
  var earlier = Design.plain(:flip)
  earlier.first.name = "Heron"
  tab = open_blank_tab()
  tab.store(:local, "design", json.encode(earlier))
  tab.visit("/")
  expect copy_of_design(tab) == json.encode(earlier)

  tab.type(first_name, "Crane")
  tab.reload()
  expect tab.value(first_name) == "Crane"
}

test "a stroke that reaches across dozens of tiles doesn't cost a person their design" {
  set_time_limit(2m)
  tab = open_squares()
  tab.click("Slide")
  tab.type(first_name, "Heron")
  tab.resize(3200, 800)
  for _ in 0..2 { tab.click("Zoom out") }
  tab.scroll_by(stage(), 1300.0, 0.0)

  // Two edges are drawn out into spikes, one inside the other, so that nothing crosses.
  draw(tab, [
    (0, 1500), (1500, 1100), (64_000, 750), (1500, 400), (1500, 0), (3000, 400), (65_500, 750),
    (3000, 1100), (3000, 1500),
  ])
  expect caption(tab) == "Refused: a creature can’t reach more than about 30 tiles."
  outline = path_at(tab, ".tiles .body.first")

  tab.reload()
  expect tab.value(first_name) == "Heron" and path_at(tab, ".tiles .body.first") == outline
}

test "whatever is done to the storage, only another design takes the place of the one that's open" {
  set_time_limit(2m)
  tab = open_squares()
  draw(tab, beak)
  made = copy_of_design(tab)
  others: List<Text?> = ["", "null", made.first_bytes(90), made.replace("-700", "2700"), none]
  for area in [TabStorageArea.local, :unsent] {
    for other in others {
      tab.store(area, "design", other)
      wait(1s)
      expect shares(tab) == ["53.5%", "46.5%"] and tab.is_enabled("Undo")
    }
  }

  tab.store(:unsent, "design", made.replace("Day", "Heron"))
  expect becomes_true(1s, () => tab.value(first_name) == "Heron")
}

test "drawing by turns in two tabs shelves nothing" {
  tab = open_tab("/")
  other = open_tab("/")
  tab.type(first_name, "Heron")
  other.type(first_name, "Crane")
  tab.type(first_name, "Wren")
  expect other.value(first_name) == "Wren" and shelved(other).is_empty()
}
