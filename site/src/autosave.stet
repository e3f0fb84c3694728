// Holds the open design, saves it at every change, and takes in what other tabs save.
//
// All tabs save over one kept text. So only two steps can cost a design, and each first puts the
// one that's at risk on the shelf:
//
// - `save` writes over the kept text, which may be a design that this tab has never seen.
// - `take_in` drops the open design for another tab's, and it may be the only copy.
//
// If the shelf has no room, the step isn't taken, and both designs stay where they are.
import json
import storage

import ./design { Design }
import ./examples { is_own }
import ./places { Place, design_key }
import ./shelf
import ./standing { Standing }

// What a reload would do to the open design.
pub type Safety = saved | unsaved | no_room_for_both

// A text, and the design in it if that can be read.
data Reading { text: Text?, design: Design? }

// The slot hears of another tab's design just after a watcher of its key does.
const slot_lag = 1ms

// The person is in the tab where room was made, so its design has this long to take the room first.
const head_start = 250ms

// Tabs that save into the same room within this time may not have heard of each other.
const race_time = 1s

live slot = storage.slot(
  design_key,
  examples.all[0],
  area: Place.kept.area,
  shows_notice: false,
  on.outside_change: take_in(),
)

live earlier_slot = storage.slot(design_key, examples.all[0], area: Place.kept_earlier.area)

pub var design = @slot.found else @earlier_slot.value

// This goes up at every change, here or in another tab, so that work which began on an earlier
// design can be dropped.
pub var revision = 0

var standing = Standing(if @slot.is_unreadable { none } else { Place.kept.text() })

// Whether another tab may yet write over this one's latest save, without having seen it.
var is_racing = false

pub live is_kept_unreadable = @slot.is_unreadable
pub live is_earlier_unreadable = @earlier_slot.is_unreadable

// Saving the open design.

pub fn change(make_change: fn(edit Design)) {
  make_change(edit @design)
  @revision += 1
  save()
}

fn save() {
  if shelve_unseen() {
    @slot.set(@design)
    @standing.hear(if @slot.has_failed { :save_failed } else { :agreed(Place.kept.text()) })
  } else {
    @standing.hear(:no_room_for_both)
  }

  read_kept()
}

// A tab misses what others save while it's frozen, or after a save of its own has failed. Their
// design mustn't be written over, and nor must a text that can't be read. This returns false if
// there's no room to shelve it.
fn shelve_unseen() -> Bool {
  text = Place.kept.text() else return true
  if text == @standing.spent { return true }

  // The slot would keep a second copy of such a text, and can't save over one that isn't UTF-8.
  unseen = json.try_decode<Design>(text) else return shelf.put(text) and Place.kept.clear()
  unseen == @design or not is_own(unseen) or shelf.put(json.encode(unseen))
}

// The person has opened a design in place of the last, and hasn't just changed it.
pub fn note_fresh_start() {
  if shelf.entries.any(entry => entry.text == @standing.spent) { @standing.hear(:left_on_shelf) }
}

// Taking in another tab's design.

fn take_in() {
  found = @slot.found else {
    @standing.hear(:spoiled)
    return
  }

  if not shelve_only_copy(found) {
    @standing.hear(:no_room_for_both)
    return
  }

  @design = found
  @revision += 1
  @kept = Reading { text: Place.kept.text(), design: found }
  @standing.hear(:agreed(@kept.text))
}

// The other tab can't have shelved a design that only this one has. This returns false if there's
// no room to shelve it.
fn shelve_only_copy(found: Design) -> Bool {
  if @standing.footing == :in_step and not @is_racing { return true }
  found == @design or not is_own(@design) or shelf.put(json.encode(@design))
}

// Trying again when there's room.

// Takes a text off the shelf, as the person has asked, and gives its room to the open design.
pub fn discard(text: Str) {
  claim after shelf.remove(_) returned _ { save_again called }

  shelf.remove(text)
  if Place.kept.text() == text { @standing.hear(:discarded(text)) }
  save_again()
}

live shelf_changes = storage.watch(shelf.prefix, on.outside_change: use_room_from_other_tab())

// It never replaces a design that the other tab has saved meanwhile.
action use_room_from_other_tab() {
  restart if running

  await sleep(head_start)
  if Place.kept.text() == @standing.spent { save_again() }
}

fn save_again() {
  read_kept()
  if @safety == :saved { return }
  begin_race()
  save()
}

// A timer ends the race, and not the clock, since it can take seconds to read a rival's design.
action begin_race() {
  restart if running

  @is_racing = true
  await sleep(race_time)
  @is_racing = false
}

// Telling whether it's saved. That goes by what the browser has, whoever put it there, since the
// slot doesn't say once a save has failed.

var kept = Reading { text: Place.kept.text(), design: @slot.found }

pub live safety: Safety = if @design == (@kept.design else @earlier_slot.value) {
  :saved
} else if @standing.footing == :blocked {
  :no_room_for_both
} else {
  :unsaved
}

fn read_kept() {
  text = Place.kept.text()
  if text == @kept.text { return }

  // It's slow to check a design's outlines, so the open one isn't read again.
  is_open = text == json.encode(@design)
  @kept = Reading {
    text,
    design: if is_open { @design } else { json.try_decode<Design>(text else "") },
  }
}

live kept_changes = storage.watch(design_key, on.outside_change: read_after_slot())

// The slot may be about to take that design in, and the sign mustn't show meanwhile.
action read_after_slot() {
  restart if running

  await sleep(slot_lag)
  read_kept()
}

// A tab that's frozen hears nothing.
task read_on_waking {
  loop {
    await Window.wait_for(["visibilitychange", "pageshow"])
    read_kept()
  }
}
