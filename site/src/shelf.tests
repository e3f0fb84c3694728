import test_tabs { BrowserTab, css, open_tab, wait }

import ./driver {
  ask_to_remove, choose, copy_of_design, draw, first_name, make_heron, open_squares, shares,
  shelved,
}

with test_tabs

test "a design that's replaced is on the shelf after a reload, and comes back as it was" {
  set_time_limit(2m)
  tab = open_squares()
  for untouched in ["Slide", "Bat & Ghost", "Half turn"] { tab.click(untouched) }
  expect not tab.is_visible("Your designs") and tab.count(css(".toast, [role=alert]")) == 0

  make_heron(tab)
  tab.click("Eye")
  draw(tab, [(500, 500)])
  made = copy_of_design(tab)
  tab.click("Bat & Ghost")
  tab.reload()
  expect tab.is_visible("Your designs") and shelved(tab) == ["Heron & Night"]

  choose(tab, 0)
  expect copy_of_design(tab) == made
  tab.click("Undo")
  expect tab.value(first_name) == "Bat" and shelved(tab) == ["Heron & Night"]
}

fn eyes(tab: BrowserTab) -> Int { tab.count(css(".tiles .details path")) / 4 }

test "a design that's shelved again moves to the front, and one that has changed is kept too" {
  set_time_limit(2m)
  tab = open_squares()
  make_heron(tab)
  tab.click("Slide")
  tab.type(first_name, "Crane")
  tab.click("Flip")
  expect shelved(tab) == ["Crane & Night", "Heron & Night"]

  choose(tab, 1)
  tab.click("Flip")
  expect shelved(tab) == ["Heron & Night", "Crane & Night"]

  choose(tab, 0)
  tab.click("Eye")
  draw(tab, [(500, 500)])
  tab.click("Flip")
  expect shelved(tab) == ["Heron & Night", "Heron & Night", "Crane & Night"]
  expect tab.count(css(".shelf li:nth-child(1) .details path")) == 4
  expect tab.count(css(".shelf li:nth-child(2) .details path")) == 0
  choose(tab, 0)
  expect eyes(tab) == 1
  choose(tab, 1)
  expect eyes(tab) == 0 and shares(tab) == ["53.5%", "46.5%"]
}

test "forty designs can all be opened, and don't bury the buttons for saving on a phone" {
  set_time_limit(4m)
  tab = open_tab("/")
  names = List.filled_by(40, i => if i == 39 { "W".repeat(20) } else { "{i}" })
  for name in names {
    tab.click("Slide")
    tab.type(first_name, name)
  }

  tab.click("Slide")
  tab.reload()
  for place, name in names.reversed() {
    choose(tab, place)
    expect tab.value(first_name) == name
  }

  tab.resize(390, 800)
  expect not tab.overflows_horizontally(css("html"))
  expect tab.bounding_box("Poster").y < tab.bounding_box(css(".shelf")).y
}

test "a finished pair that's been kept and read back is still untouched" {
  tab = open_tab("/")
  for title in ["Bat & Ghost", "Fox & Elephant", "Bird & Fish", "Slide"] {
    tab.click(title)
    tab.reload()
  }

  expect shelved(tab).is_empty()
}

test "both tabs have one shelf, and a design leaves it only when the person agrees" {
  set_time_limit(2m)
  tab = open_squares()
  other = open_tab("/")
  make_heron(tab)
  other.click("Quarter turn")
  for either in [tab, other] {
    expect either.texts(css(".choices [aria-pressed=true]")) == ["Quarter turn"]
    expect shelved(either) == ["Heron & Night"]
  }

  tab.click("Remove Heron & Night")
  expect tab.is_visible("Remove Heron & Night from your designs?")
  tab.click("Keep it")
  expect shelved(tab) == ["Heron & Night"]

  tab.click("Remove Heron & Night")
  tab.click("Remove")
  for either in [tab, other] { expect not either.is_visible("Your designs") }
  tab.reload()
  expect not tab.is_visible("Your designs")
}

test "what two tabs shelve at the same moment is all there, once, whichever order was saved" {
  plain = json.encode(Design.plain(:slide))
  tab = open_tab("/")
  for (id, name) in [("a", "Heron"), ("b", "Heron"), ("c", "Crane")] {
    tab.store(:unsent, "shelf/{id}", plain.replace("Day", name))
  }

  tab.store(:unsent, "shelf-order", `["shelf/a"]`)
  wait(1s)
  expect shelved(tab) == ["Heron & Night", "Crane & Night"]
  ask_to_remove(tab, 0)
  tab.click("Remove")
  tab.store(:unsent, "shelf-order", `["shel`)
  tab.reload()
  expect shelved(tab) == ["Crane & Night"]
}
