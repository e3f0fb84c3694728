import test_tabs { css }

import ./driver { choose, copy_of_design, draw, first_name, make_heron, open_squares, shelved }

with test_tabs

test "a design that's replaced is on the shelf after a reload, and comes back as it was" {
  set_time_limit(2m)
  tab = open_squares()
  for untouched in ["Slide", "Bat & Ghost", "Half turn"] { tab.click(untouched) }
  expect not tab.is_visible("Your designs") and tab.count(css(".toast, [role=alert]")) == 0

  make_heron(tab)
  tab.click("Eye")
  draw(tab, [(500, 500)])
  made = copy_of_design(tab)
  tab.click("Bat & Ghost")
  tab.reload()
  expect tab.is_visible("Your designs") and shelved(tab) == ["Heron & Night"]

  choose(tab, 0)
  expect copy_of_design(tab) == made
  tab.click("Undo")
  expect tab.value(first_name) == "Bat" and shelved(tab) == ["Heron & Night"]
}
