// What becomes of the open design while the browser has no room for it, and once it has. The
// storage is only said to be full here. The scripts no_room.mjs and full_shelf.mjs really fill it.
import json
import test_tabs { BrowserTab, css, open_tab, role, wait }

import ./design { Design }
import ./driver {
  Work, beak, carry_out, choose, copy_of_design, draw, enter, first_name, make_heron, open_squares,
  says_unsaved, shares, shelved,
}

with test_tabs

// The sign.

test "drawing goes on when the browser has no room to keep it" {
  tab = open_squares()
  tab.set_storage_full(true)
  draw(tab, beak)
  expect shares(tab) == ["53.5%", "46.5%"]
}

test "after every kind of work that can't be saved, the page says so for as long as that lasts" {
  set_time_limit(4m)
  tab = open_squares()
  tab.set_storage_full(true)
  tab.type(first_name, "Stork and a long name")
  carry_out(tab, each(Work.all))
  if tab.is_visible("Go on without it") { tab.click("Go on without it") }
  wait(1m)
  made = copy_of_design(tab)
  expect says_unsaved(tab) == (tab.stored(:unsent, "design") != made)

  tab.set_storage_full(false)
  tab.type(first_name, "Crane")
  expect not says_unsaved(tab)
}

test "a design that a reload would bring back is never called unsaved, even with no room" {
  var earlier = Design.plain(:flip)
  earlier.first.name = "Heron"

  // These are a first visit, two designs as earlier versions spelled them, and a damaged one.
  older_text = json.encode(earlier).replace("#f6e3bd", "#f6e3bdff")
  expect json.try_decode<Design>(older_text) == earlier and older_text != json.encode(earlier)
  tab = open_tab("/")
  match each(0..4) {
    1 => tab.store(:local, "design", older_text, is_heard: false)
    2 => tab.store(:unsent, "design", older_text, is_heard: false)
    3 => tab.store(:unsent, "design", "null", is_heard: false)
    else => {}
  }

  tab.set_storage_full(true)
  tab.reload()
  wait(1s)
  expect not says_unsaved(tab)
  tab.type(first_name, "Crane")
  expect says_unsaved(tab)
  tab.click("Undo")
  expect not says_unsaved(tab)
}

test "the sign is in view, suggests a copy, and covers neither the caption nor a control" {
  set_time_limit(2m)
  tab = open_squares()
  tab.set_storage_full(true)

  // It has more to say if another tab's design is in the way.
  if each(false, true) {
    tab.store(:unsent, "design", copy_of_design(tab).replace("Day", "Crane"), is_heard: false)
  }

  draw(tab, beak)
  tab.click("Line")  // This has the inks, and the longest hint.
  expect tab.has_text(css(".unsaved"), "keep a copy") and tab.count(css(".unsaved button")) == 0
  for (width, height) in [
    (1328, 1000), (810, 500), (740, 360), (568, 320), (375, 667), (320, 568),
  ] {
    tab.resize(width, height)
    sign = tab.bounding_box(css(".unsaved"))
    expect sign.x >= 0.0 and sign.x + sign.width <= F64(width)
    expect sign.y >= 0.0 and sign.y + sign.height <= F64(height)
    expect not tab.bounding_boxes(css(".caption, button, input")).any(it => it.overlaps(sign))
  }
}

test "Panel hides the stage, so it says for itself that a setting isn't saved" {
  tab = open_squares()
  tab.click("Panel")
  enter(tab, "Width", "500")
  expect not tab.has_text(css("dialog"), "isn’t saved")
  tab.set_storage_full(true)
  enter(tab, "Width", "1000")
  expect tab.has_text(css("dialog"), "isn’t saved")
}

// Opening another design.

test "with no room on the shelf, a design stays open unless the person goes on without it" {
  set_time_limit(2m)
  tab = open_squares()
  make_heron(tab)
  tab.set_storage_full(true)
  tab.click("Slide")
  expect tab.is_visible("This browser has no room to keep Heron & Night")
  tab.click("Leave it open")
  expect tab.value(first_name) == "Heron" and shares(tab) == ["53.5%", "46.5%"]

  tab.click("Slide")
  tab.click("Go on without it")
  expect copy_of_design(tab) == json.encode(Design.plain(:slide)) and shelved(tab).is_empty()
  expect tab.is_visible("Undo brings back Heron & Night, until you leave this page.")
}

test "a design that's on the shelf already needs no room" {
  tab = open_tab("/")
  tab.type(first_name, "Heron")
  tab.click("Slide")
  choose(tab, 0)
  tab.set_storage_full(true)
  tab.click("Flip")
  expect tab.value(first_name) == "Day" and shelved(tab) == ["Heron & Fish"]
}

test "agreeing to lose one design doesn't lose another that has taken its place" {
  tab = open_tab("/")
  other = open_tab("/")
  tab.type(first_name, "Heron")
  tab.set_storage_full(true)
  tab.click("Slide")
  tab.set_storage_full(false)
  other.type(first_name, "Crane")
  tab.click("Go on without it")
  expect tab.value(first_name) == "Day" and shelved(tab) == ["Crane & Fish"]
}

// Another tab's design.

const no_room_for_both = "This browser has no room to keep both this design and the one that it has. This one isn’t saved, so keep a copy."

test "a design that only one tab still has isn't lost when another tab opens something" {
  is_full = each(false, true)
  tab = open_tab("/")
  tab.type(first_name, "Heron")
  tab.store(:unsent, "design", none)
  other = open_tab("/")
  tab.set_storage_full(is_full)
  tab.store(:unsent, "design", json.encode(Design.plain(:slide)))
  wait(1s)
  expect tab.value(first_name) == if is_full { "Heron" } else { "Day" }
  expect shelved(other) == if is_full { [] } else { ["Heron & Fish"] }
  expect tab.is_visible(no_room_for_both) == is_full
}

test "a tab that has fallen behind doesn't write over a design that it never saw" {
  crane = json.encode(Design.plain(:slide)).replace("Day", "Crane")
  tab = open_tab("/")
  tab.store(:unsent, "design", crane, is_heard: false)
  tab.set_storage_full(true)
  tab.click("Flip")
  expect tab.is_visible(no_room_for_both) and tab.stored(:unsent, "design") == crane

  tab.set_storage_full(false)
  tab.click("Half turn")
  tab.reload()
  expect tab.value(first_name) == "Day" and shelved(tab) == ["Crane & Night"]
}

// Making room.

// Plain squares are open, and the shelf has "Heron & Night" and a text that can't be read.
fn open_with_shelf() -> BrowserTab {
  tab = open_squares()
  tab.type(first_name, "Heron")
  tab.click("Half turn")
  tab.store(:unsent, "shelf/damaged", "null")
  wait(1s)
  tab
}

type Removal = design | unreadable_text

// A test's storage is either full or not, so this frees it just before the last click.
fn make_room(tab: BrowserTab, removal: Removal, tabs: [BrowserTab]) {
  if removal == :design { tab.click("Remove Heron & Night") }
  for either in tabs { either.set_storage_full(false) }
  tab.click(match removal {
    :design => role(:button, "Remove")
    :unreadable_text => css(".unread button", text: "Dismiss")
  })

  wait(1s)
}

test "any removal that leaves room, in any tab, saves the open design and adds nothing to Undo" {
  set_time_limit(2m)
  tabs = [open_with_shelf(), open_tab("/")]
  tab = tabs[0]
  tab.set_storage_full(true)
  draw(tab, beak)
  make_room(tabs[each(0, 1)], each(Removal.all), tabs)
  expect tab.stored(:unsent, "design") == copy_of_design(tab)
  for either in tabs { expect shares(either) == ["53.5%", "46.5%"] }

  tab.click("Undo")
  expect shares(tab) == ["50.0%", "50.0%"] and tab.value(first_name) == "Day"
}

test "when room is made, the design that's open in that tab stays, and the other tab's isn't lost" {
  set_time_limit(2m)
  tabs = [open_with_shelf(), open_tab("/")]
  (names, here) = (["Wren", "Crane"], each(0, 1))
  tabs[0].set_storage_full(true)
  tabs[0].type(first_name, names[0])
  tabs[1].set_storage_full(each(false, true))
  tabs[1].type(first_name, names[1])

  make_room(tabs[here], :design, tabs)
  tabs[here].reload()
  expect tabs[here].value(first_name) == names[here]
  (other, name) = (tabs[1 - here], names[1 - here])
  expect other.value(first_name) == name or shelved(other) == ["{name} & Night"]
}

test "removing the shelf's copy of the open design doesn't let another tab save over it" {
  tabs = [open_with_shelf(), open_tab("/")]
  tabs[0].set_storage_full(true)

  // The first tab takes Heron in, unless it has a change of its own by then.
  if each(false, true) { tabs[0].type(first_name, "Wren") }
  choose(tabs[1], 0)
  tabs[0].click("Flip")
  if tabs[0].is_visible("Go on without it") { tabs[0].click("Go on without it") }
  make_room(tabs[1], :design, tabs)
  expect tabs[1].value(first_name) == "Heron"

  tabs[0].type(first_name, "Stork")
  expect shelved(tabs[1]) == ["Heron & Night"]
}

test "a design that has just been saved isn't lost if another tab saves in the same moment" {
  tab = open_with_shelf()
  tab.set_storage_full(true)
  tab.type(first_name, "Wren")
  tab.click("Remove Heron & Night")
  tab.set_storage_full(false)
  tab.click(role(:button, "Remove"))
  tab.store(:unsent, "design", json.encode(Design.plain(:slide)).replace("Day", "Crane"))
  wait(1s)
  expect tab.value(first_name) == "Wren" or shelved(tab) == ["Wren & Night"]
}
