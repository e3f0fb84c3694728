// Sessions that are made up at random, in two tabs. A tab is slow to open, so there are a few long
// ones.
import json
import random
import test_tabs { BrowserTab, css, open_tab, role, wait }

import ./design { Design, Name }
import ./driver {
  ask_to_remove, choose, copy_of_design, first_name, kill_and_reopen, open_copy, says_unsaved,
  shelved,
}
import ./examples
import ./helpers { pick }

with test_tabs

type Source = floor | finished_pair | copy_of_wren | shelf(place: Int)

const sources: List<Source> = [
  :floor, :finished_pair, :copy_of_wren, :shelf(0), :shelf(1), :shelf(2),
]

fn named(name: Name) -> Design {
  var design = Design.plain(:slide)
  design.first.name = name
  design
}

fn open_from(tab: BrowserTab, source: Source) {
  match source {
    :floor => tab.click("Flip")
    :finished_pair => tab.click(css(".choices > button", text: "Bat & Ghost"))
    :copy_of_wren => open_copy(tab, json.encode(named("Wren")))
    :shelf(place) => if place < shelved(tab).size { choose(tab, place) }
  }

  wait(1s)
}

fn open_design(tab: BrowserTab) -> Design {
  wait(1s)
  json.try_decode<Design>(copy_of_design(tab)) else panic("a copy should be a design")
}

type Change = none_made | rename | recolor
type Sequel = go_on | remove | undo | crash

test "the shelf is a plain list of what was replaced, and is the same in both tabs" {
  set_time_limit(4m)
  var rng = random.new(each(0..3))
  tabs = [open_tab("/"), open_tab("/")]
  untouched = examples.all + [Design.plain(:flip), Design.plain(:slide)]
  var shelf = List<Design>()
  for _ in 0..20 {
    tab = pick(edit rng, tabs)

    // With so few names and colors, designs often share a title, or are the same in every respect.
    match pick(edit rng, Change.all) {
      :none_made => {}
      :rename => tab.type(first_name, ["Heron", "Crane", "Day"][rng.below(3)])
      :recolor => tab.type("Color of the second creature", "#aa330{rng.below(2)}")
    }

    before = open_design(tab)
    source = pick(edit rng, sources)
    wanted = match source {
      :floor => Design.plain(:flip)
      :finished_pair => examples.all[1]
      :copy_of_wren => named("Wren")
      :shelf(place) => copy shelf.get(place) else before
    }

    open_from(tab, source)
    for either in tabs { expect open_design(either) == wanted }
    if wanted != before and not untouched.has(before) {
      shelf = [before] + shelf.filter(other => other != before)
    }

    match pick(edit rng, Sequel.all) {
      :remove if not shelf.is_empty() => {
        (place, agrees) = (rng.below(shelf.size), rng.below(2) == 0)
        ask_to_remove(tab, place)
        tab.click(role(:button, if agrees { "Remove" } else { "Keep it" }))
        if agrees { _ = shelf.remove(place) }
      }
      :undo if wanted != before => {
        tab.click("Undo")
        expect open_design(tab) == before
      }
      :crash => kill_and_reopen(tab)
      else => {}
    }

    wait(1s)
    for either in tabs {
      expect shelved(either) == shelf.map(design => design.title())
    }
  }
}

// A tab that's frozen doesn't hear what another has saved.
type Mishap = nothing | storage_fills | room_is_made | storage_is_cleared | unheard_save
type Deed = rename | open | remove

fn open_title(tab: BrowserTab) -> Text {
  "{tab.value(first_name)} & {tab.value("Name of the second creature")}"
}

fn title_after_reload(tab: BrowserTab) -> Text {
  (json.try_decode<Design>(tab.stored(:unsent, "design") else "") else examples.all[0]).title()
}

// The person's own designs that can still be reached: in a tab, on the shelf or by a new visit.
fn reachable(tabs: [BrowserTab]) -> List<Text> {
  titles = tabs.map(tab => open_title(tab)) + shelved(tabs[0]) + [title_after_reload(tabs[0])]
  titles.filter(title => title.starts_with("Own"))
}

fn expect_true_signs(tabs: [BrowserTab]) {
  for tab in tabs {
    expect says_unsaved(tab) == (open_title(tab) != title_after_reload(tab))
  }
}

test "whatever befalls the storage, the page says what isn't saved, and loses nothing unasked" {
  set_time_limit(8m)
  var rng = random.new(each(0..3))
  tabs = [open_tab("/"), open_tab("/")]
  tabs[0].type(first_name, "Own")

  // Those that were drawn over or given up may go, unless they're on the shelf.
  var let_go = List<Text>()
  for i in 0..60 {
    tab = pick(edit rng, tabs)
    match pick(edit rng, Mishap.all) {
      :nothing => {}
      :storage_fills => for either in tabs { either.set_storage_full(true) }
      :room_is_made => for either in tabs { either.set_storage_full(false) }
      :storage_is_cleared => tab.store(:unsent, "design", none)
      :unheard_save => {
        for either in tabs { either.hide() }
        tab.store(:unsent, "design", json.encode(named("Own unheard {i}")), is_heard: false)
        for either in tabs { either.show() }
      }
    }

    wait(1s)
    expect_true_signs(tabs)
    (before, leaving) = (reachable(tabs), open_title(tab))
    var on_shelf = shelved(tab)
    match pick(edit rng, Deed.all) {
      :rename => {
        tab.type(first_name, "Own {i}")
        let_go.push(leaving)
      }
      :open => {
        open_from(tab, pick(edit rng, sources))
        if tab.count(css("dialog")) > 0 {
          expect tab.has_text(css("dialog"), leaving)
          agrees = rng.below(2) == 0
          tab.click(if agrees { "Go on without it" } else { "Leave it open" })
          if agrees { let_go.push(leaving) }
        }
      }
      :remove => if not on_shelf.is_empty() {
        (place, leaves_room) = (rng.below(on_shelf.size), rng.below(3) > 0)
        ask_to_remove(tab, place)
        if leaves_room {
          for either in tabs { either.set_storage_full(false) }
        }

        tab.click(role(:button, "Remove"))

        // Giving up the shelf's copy isn't giving up the design that's open here.
        removed = on_shelf.remove(place)
        if removed != leaving { let_go.push(removed) }
        wait(1s)

        // The room may go to the other tab, if that has changed this very design or given it up.
        expect open_title(tab) == leaving or let_go.has(leaving) or not leaving.starts_with("Own")
        if leaves_room { expect title_after_reload(tab) == open_title(tab) }
      }
    }

    wait(1s)
    expect_true_signs(tabs)
    (after, still_on_shelf) = (reachable(tabs), shelved(tab))
    for title in before { expect after.has(title) or let_go.has(title) }
    for title in on_shelf { expect still_on_shelf.has(title) }
  }
}
