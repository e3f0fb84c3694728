// Sessions that are made up at random, in two tabs.
import json
import test_tabs { BrowserTab, css, open_tab, role, wait }

import ./design { Design, Name }
import ./driver { ask_to_remove, choose, copy_of_design, first_name, kill_and_reopen, shelved }
import ./examples

with test_tabs

type Few = Int where 0 <= it <= 2
type Source = floor | finished_pair | copy_of_wren | shelf(place: Few)

fn named(name: Name) -> Design {
  var design = Design.plain(:slide)
  design.first.name = name
  design
}

fn open_from(tab: BrowserTab, source: Source) {
  match source {
    :floor => tab.click("Flip")
    :finished_pair => tab.click("Bat & Ghost")
    :copy_of_wren => {
      tab.add_file("wren.json", "application/json", json.encode(named("Wren")).bytes)
      tab.type(css("input[type=file]"), "wren.json")
    }
    :shelf(place) => if place < shelved(tab).size { choose(tab, place) }
  }

  wait(1s)
}

fn open_design(tab: BrowserTab) -> Design {
  wait(1s)
  json.try_decode<Design>(copy_of_design(tab)) else panic("a copy should be a design")
}

// With so few names and colors, designs often share a title, or are the same in every respect.
type Change = none_made | rename(Few) | recolor(Few)
type Sequel = go_on | remove(place: Few, agrees: Bool) | undo | crash
data Turn { is_in_second: Bool, change: Change, source: Source, sequel: Sequel }
type Turns = List<Turn> where it.size <= 6

test "the shelf is a plain list of what was replaced, and is the same in both tabs" (turns: Turns) {
  set_time_limit(4m)
  tabs = [open_tab("/"), open_tab("/")]
  untouched = examples.all + [Design.plain(:flip)]
  var shelf = List<Design>()
  for turn in turns {
    tab = tabs[if turn.is_in_second { 1 } else { 0 }]
    match turn.change {
      :none_made => {}
      :rename(n) => tab.type(first_name, ["Heron", "Crane", "Day"][n])
      :recolor(n) => tab.type("Color of the second creature", "#aa330{n}")
    }

    before = open_design(tab)
    wanted = match turn.source {
      :floor => Design.plain(:flip)
      :finished_pair => examples.all[1]
      :copy_of_wren => named("Wren")
      :shelf(place) => copy shelf.get(place) else before
    }

    open_from(tab, turn.source)
    for either in tabs { expect open_design(either) == wanted }
    if wanted != before and not untouched.has(before) {
      shelf = [before] + shelf.filter(other => other != before)
    }

    match turn.sequel {
      :remove(place, agrees) if place < shelf.size => {
        ask_to_remove(tab, place)
        tab.click(role(:button, if agrees { "Remove" } else { "Keep it" }))
        if agrees { _ = shelf.remove(place) }
      }
      :undo if wanted != before => {
        tab.click("Undo")
        expect open_design(tab) == before
      }
      :crash => kill_and_reopen(tab)
      else => {}
    }

    wait(1s)
    for either in tabs {
      expect shelved(either) == shelf.map(design => design.title())
    }
  }
}

// A tab that's frozen doesn't hear what another has saved.
type Mishap = nothing | storage_fills | room_is_made | storage_is_cleared | unheard_save
type Deed = rename | open(Source, agrees: Bool)
data Risk { mishap: Mishap, is_in_second: Bool, deed: Deed }
type Risks = List<Risk> where it.size <= 8

fn open_title(tab: BrowserTab) -> Text {
  "{tab.value(first_name)} & {tab.value("Name of the second creature")}"
}

// The person's own designs that can still be reached: in a tab, on the shelf or by a new visit.
fn reachable(tabs: [BrowserTab]) -> List<Text> {
  var titles = tabs.map(tab => open_title(tab)) + shelved(tabs[0])
  if json.try_decode<Design>(tabs[0].stored(:unsent, "design") else "") is some(kept) {
    titles.push(kept.title())
  }

  titles.filter(title => title.starts_with("Own"))
}

test "whatever befalls the storage, no design is lost unless the person agrees" (risks: Risks) {
  set_time_limit(4m)
  tabs = [open_tab("/"), open_tab("/")]
  tabs[0].type(first_name, "Own")
  for i, risk in risks {
    (tab, other) = if risk.is_in_second { (tabs[1], tabs[0]) } else { (tabs[0], tabs[1]) }
    match risk.mishap {
      :nothing => {}
      :storage_fills => for either in tabs { either.set_storage_full(true) }
      :room_is_made => for either in tabs { either.set_storage_full(false) }
      :storage_is_cleared => tab.store(:unsent, "design", none)
      :unheard_save =>
        tab.store(:unsent, "design", json.encode(named("Own unheard {i}")), is_heard: false)
    }

    wait(1s)
    var owed = reachable(tabs)
    leaving = open_title(tab)
    match risk.deed {
      :rename => {
        tab.type(first_name, "Own {i}")
        owed.retain(title => title != leaving)
      }
      :open(source, agrees) => {
        open_from(tab, source)
        if tab.count(css("dialog")) > 0 {
          expect tab.has_text(css("dialog"), leaving)
          tab.click(if agrees { "Go on without it" } else { "Leave it open" })
          if agrees { owed.retain(title => title != leaving) }
        }
      }
    }

    wait(1s)
    for title in owed { expect reachable(tabs).has(title) }
  }
}
