import test_tabs { BrowserTab, css, open_tab, wait }

import ./driver {
  ask_to_remove, choose, copy_of_design, draw, first_name, make_heron, open_squares, shares,
  shelved,
}

with test_tabs

test "a design that's replaced is on the shelf after a reload, and comes back as it was" {
  set_time_limit(2m)
  tab = open_squares()
  for untouched in ["Slide", "Bat & Ghost", "Half turn"] { tab.click(untouched) }
  expect not tab.is_visible("Your designs") and tab.count(css(".toast, [role=alert]")) == 0

  make_heron(tab)
  tab.click("Eye")
  draw(tab, [(500, 500)])
  made = copy_of_design(tab)
  tab.click("Bat & Ghost")
  tab.reload()
  expect tab.is_visible("Your designs") and shelved(tab) == ["Heron & Night"]

  choose(tab, 0)
  expect copy_of_design(tab) == made
  tab.click("Undo")
  expect tab.value(first_name) == "Bat" and shelved(tab) == ["Heron & Night"]
}

fn eyes(tab: BrowserTab) -> Int { tab.count(css(".tiles .details path")) / 4 }

test "a design that's shelved again moves to the front, and one that has changed is kept too" {
  set_time_limit(2m)
  tab = open_squares()
  make_heron(tab)
  tab.click("Slide")
  tab.type(first_name, "Crane")
  tab.click("Flip")
  expect shelved(tab) == ["Crane & Night", "Heron & Night"]

  choose(tab, 1)
  tab.click("Flip")
  expect shelved(tab) == ["Heron & Night", "Crane & Night"]

  choose(tab, 0)
  tab.click("Eye")
  draw(tab, [(500, 500)])
  tab.click("Flip")
  expect shelved(tab) == ["Heron & Night", "Heron & Night", "Crane & Night"]
  expect tab.count(css(".shelf li:nth-child(1) .details path")) == 4
  expect tab.count(css(".shelf li:nth-child(2) .details path")) == 0
  choose(tab, 0)
  expect eyes(tab) == 1
  choose(tab, 1)
  expect eyes(tab) == 0 and shares(tab) == ["53.5%", "46.5%"]
}

test "forty designs can all be opened, and don't bury the buttons for saving on a phone" {
  set_time_limit(4m)
  tab = open_tab("/")
  names = List.filled_by(40, i => if i == 39 { "W".repeat(20) } else { "{i}" })
  for name in names {
    tab.click("Slide")
    tab.type(first_name, name)
  }

  tab.click("Slide")
  tab.reload()
  for place, name in names.reversed() {
    choose(tab, place)
    expect tab.value(first_name) == name
  }

  tab.resize(390, 800)
  expect not tab.overflows_horizontally(css("html"))
  expect tab.bounding_box("Poster").y < tab.bounding_box(css(".shelf")).y
}

test "with no room on the shelf, a design stays open unless the person goes on without it" {
  set_time_limit(2m)
  tab = open_squares()
  make_heron(tab)
  tab.set_storage_full(true)
  tab.click("Slide")
  expect tab.is_visible("This browser has no room to keep Heron & Night")
  tab.click("Leave it open")
  expect tab.value(first_name) == "Heron" and shares(tab) == ["53.5%", "46.5%"]

  tab.click("Slide")
  tab.click("Go on without it")
  expect copy_of_design(tab) == json.encode(Design.plain(:slide)) and shelved(tab).is_empty()
  expect tab.is_visible("Undo brings back Heron & Night, until you leave this page.")
}

test "a design that's on the shelf already needs no room" {
  tab = open_tab("/")
  tab.type(first_name, "Heron")
  tab.click("Slide")
  choose(tab, 0)
  tab.set_storage_full(true)
  tab.click("Flip")
  expect tab.value(first_name) == "Day" and shelved(tab) == ["Heron & Fish"]
}

test "agreeing to lose one design doesn't lose another that has taken its place" {
  tab = open_tab("/")
  other = open_tab("/")
  tab.type(first_name, "Heron")
  tab.set_storage_full(true)
  tab.click("Slide")
  tab.set_storage_full(false)
  other.type(first_name, "Crane")
  tab.click("Go on without it")
  expect tab.value(first_name) == "Day" and shelved(tab) == ["Crane & Fish"]
}

test "a finished pair that's been kept and read back is still untouched" {
  tab = open_tab("/")
  for title in ["Bat & Ghost", "Fox & Elephant", "Bird & Fish", "Slide"] {
    tab.click(title)
    tab.reload()
  }

  expect shelved(tab).is_empty()
}

test "both tabs have one shelf, and a design leaves it only when the person agrees" {
  set_time_limit(2m)
  tab = open_squares()
  other = open_tab("/")
  make_heron(tab)
  other.click("Quarter turn")
  for either in [tab, other] {
    expect either.texts(css(".choices [aria-pressed=true]")) == ["Quarter turn"]
    expect shelved(either) == ["Heron & Night"]
  }

  tab.click("Remove Heron & Night")
  expect tab.is_visible("Remove Heron & Night from your designs?")
  tab.click("Keep it")
  expect shelved(tab) == ["Heron & Night"]

  tab.click("Remove Heron & Night")
  tab.click("Remove")
  for either in [tab, other] { expect not either.is_visible("Your designs") }
  tab.reload()
  expect not tab.is_visible("Your designs")
}

test "what two tabs shelve at the same moment is all there, once, whichever order was saved" {
  plain = json.encode(Design.plain(:slide))
  tab = open_tab("/")
  for (id, name) in [("a", "Heron"), ("b", "Heron"), ("c", "Crane")] {
    tab.store(:unsent, "shelf/{id}", plain.replace("Day", name))
  }

  tab.store(:unsent, "shelf-order", `["shelf/a"]`)
  wait(1s)
  expect shelved(tab) == ["Heron & Night", "Crane & Night"]
  ask_to_remove(tab, 0)
  tab.click("Remove")
  tab.store(:unsent, "shelf-order", `["shel`)
  tab.reload()
  expect shelved(tab) == ["Crane & Night"]
}

const no_room_for_both = "This browser has no room to keep both this design and the one that it has. This one isn’t saved, so keep a copy."

test "a design that only one tab still has isn't lost when another tab opens something" {
  is_full = each(false, true)
  tab = open_tab("/")
  tab.type(first_name, "Heron")
  tab.store(:unsent, "design", none)
  other = open_tab("/")
  tab.set_storage_full(is_full)
  tab.store(:unsent, "design", json.encode(Design.plain(:slide)))
  wait(1s)
  expect tab.value(first_name) == if is_full { "Heron" } else { "Day" }
  expect shelved(other) == if is_full { [] } else { ["Heron & Fish"] }
  expect tab.is_visible(no_room_for_both) == is_full
}

test "a tab that has fallen behind doesn't write over a design that it never saw" {
  crane = json.encode(Design.plain(:slide)).replace("Day", "Crane")
  tab = open_tab("/")
  tab.store(:unsent, "design", crane, is_heard: false)
  tab.set_storage_full(true)
  tab.click("Flip")
  expect tab.is_visible(no_room_for_both) and tab.stored(:unsent, "design") == crane

  tab.set_storage_full(false)
  tab.click("Half turn")
  tab.reload()
  expect tab.value(first_name) == "Day" and shelved(tab) == ["Crane & Night"]
}

test "drawing by turns in two tabs shelves nothing" {
  tab = open_tab("/")
  other = open_tab("/")
  tab.type(first_name, "Heron")
  other.type(first_name, "Crane")
  tab.type(first_name, "Wren")
  expect other.value(first_name) == "Wren" and shelved(other).is_empty()
}
