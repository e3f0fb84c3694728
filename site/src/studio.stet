// The design that's open, and its history. It's kept in the browser at every change.
import colors { Color }
import json
import storage
import extra/undo { History }
import widgets/dialog
import widgets/toasts

import ./design { Design, Name, Solid }
import ./examples
import ./panel { Measure }
import ./places { Place, design_key }
import ./shelf
import ./standing { Standing }
import ./tiling { Role }

// The slot hears of another tab's design just after a watcher of its key does.
const slot_lag = 1ms

// The person is in the tab where room was made, so its design has this long to take the room first.
const head_start = 250ms

// Tabs that save into the same room within this time may not have heard of each other.
const race_time = 1s

live saved = storage.slot(
  design_key,
  examples.all[0],
  area: Place.kept.area,
  shows_notice: false,
  on.outside_change: adopt(),
)

live saved_earlier = storage.slot(design_key, examples.all[0], area: Place.kept_earlier.area)

pub live is_kept_unreadable = @saved.is_unreadable
pub live is_earlier_unreadable = @saved_earlier.is_unreadable

pub var design = @saved.found else @saved_earlier.value
var history = History<Design>.new(max_steps: 200)

var standing = Standing(if @saved.is_unreadable { none } else { Place.kept.text() })

// Whether another tab may yet write over this one's latest save, without having seen it.
var is_racing = false

// What the browser has, whoever put it there. The slot doesn't say, once a save has failed.
data Kept { text: Text?, design: Design? }

var kept = Kept { text: Place.kept.text(), design: @saved.found }

// Whether a reload would bring back the open design.
pub live is_saved = @design == (@kept.design else @saved_earlier.value)

// Whether this design and another tab's are both held up, since neither can go on the shelf.
pub live lacks_room_for_both = @standing.footing == :blocked

// This goes up at every change, so that work which began on an earlier design can be dropped.
pub var revision = 0

// A run of changes to one setting, such as the letters of a name, is one step to undo.
type Setting = name(Role) | color(Role) | measure(Measure)

var last_setting: Setting? = none

pub live can_undo = @history.can_undo()
pub live can_redo = @history.can_redo()

// Makes one step that can be undone.
pub fn change_to(take design: Design) {
  if design == @design { return }
  @history.record(replace(edit @design, design))
  changed()
}

// Replaces the whole design. If the one that's open is the person's own, it first goes on the
// shelf.
pub action start_from(take design: Design) {
  restart if running

  while design != @design {
    leaving = copy @design
    if not await may_leave(leaving) { return }

    // Another tab may have changed the design meanwhile, and the answer wasn't about that one.
    if @design == leaving { change_to(copy design) }
  }

  if shelf.entries.any(entry => entry.text == @standing.spent) { @standing.hear(:left_on_shelf) }
}

fn is_own(design: Design) -> Bool {
  not examples.all.has(design) and design != Design.plain(design.tiling.floor)
}

fn may_leave(design: Design) -> Bool {
  // The browser has all of a person's design, or they've agreed to lose it.
  spec text = json.encode(design)
  claim if result and is_own(design) {
    Storage.set(:unsent, _, text) returned true
      or Storage.get(:unsent, _) returned some(text)
      or dialog.confirm returned true
  }

  if not is_own(design) { return true }
  if shelf.put(json.encode(design)) {
    toasts.show("{design.title()} is kept with your designs.")
    return true
  }

  agrees = await dialog.confirm(
    "This browser has no room to keep {design.title()}",
    detail: "To save it, leave it open, and then keep a copy or remove some of your designs.",
    accept: "Go on without it",
    decline: "Leave it open",
    is_destructive: true,
  )
  if agrees and design == @design {
    toasts.show("Undo brings back {design.title()}, until you leave this page.")
  }

  agrees
}

pub fn rename(role: Role, text: Str) {
  name = Name.of(text) else return
  adjust(:name(role), it => it.creature(role).name = name)
}

pub fn recolor(role: Role, color: Color) {
  adjust(:color(role), it => it.creature(role).color = Solid(color))
}

// Returns false, and changes nothing, if the panel can't have that measure.
pub fn set_measure(measure: Measure, millimeters: Int) -> Bool {
  panel = @design.panel.value.changed(measure, millimeters) else return false
  distance = (millimeters - @design.panel.value.get(measure)).abs()

  // Each number that's typed is a step to undo, but a press on a field's arrows joins the last.
  if distance > 1 { @last_setting = none }
  if distance > 0 { adjust(:measure(measure), it => it.panel.value = panel) }
  true
}

pub fn set_joins_small(joins_small: Bool) {
  var after = @design
  after.panel.value.joins_small = joins_small
  change_to(after)
}

fn adjust(setting: Setting, change: fn(edit Design)) {
  if @last_setting != setting { @history.record(@design) }
  change(edit @design)
  changed()
  @last_setting = setting
}

pub fn undo() {
  if @history.undo(edit @design) { changed() }
}

pub fn redo() {
  if @history.redo(edit @design) { changed() }
}

fn changed() {
  @revision += 1
  @last_setting = none
  save()
}

fn refresh_kept() {
  text = Place.kept.text()
  if text == @kept.text { return }

  // It's slow to check a design's outlines, so the open one isn't read again.
  is_open = text == json.encode(@design)
  @kept = Kept {
    text,
    design: if is_open { @design } else { json.try_decode<Design>(text else "") },
  }
}

live design_changes = storage.watch(design_key, on.outside_change: refresh_after_slot())

// The slot may be about to take that design in, and the sign mustn't show meanwhile.
action refresh_after_slot() {
  restart if running

  await sleep(slot_lag)
  refresh_kept()
}

// A tab that's frozen hears nothing.
task refresh_on_waking {
  loop {
    await Window.wait_for(["visibilitychange", "pageshow"])
    refresh_kept()
  }
}

fn save() {
  if shelve_unseen() {
    @saved.set(@design)
    @standing.hear(if @saved.has_failed { :save_failed } else { :agreed(Place.kept.text()) })
  } else {
    @standing.hear(:no_room_for_both)
  }

  refresh_kept()
}

// Takes a text off the shelf, as the person has asked, and gives its room to the open design.
pub fn discard(text: Str) {
  claim after shelf.remove(_) returned _ { save_again called }

  shelf.remove(text)
  if Place.kept.text() == text { @standing.hear(:discarded(text)) }
  save_again()
}

fn save_again() {
  refresh_kept()
  if @is_saved { return }
  begin_race()
  save()
}

// A timer ends the race, and not the clock, since it can take seconds to read a rival's design.
action begin_race() {
  restart if running

  @is_racing = true
  await sleep(race_time)
  @is_racing = false
}

live shelf_changes = storage.watch(shelf.prefix, on.outside_change: use_room_from_other_tab())

// It never replaces a design that the other tab has saved meanwhile.
action use_room_from_other_tab() {
  restart if running

  await sleep(head_start)
  if Place.kept.text() == @standing.spent { save_again() }
}

// A tab misses what others save while it's frozen, or after a save of its own has failed. Their
// design mustn't be written over, and nor must a text that can't be read. This returns false if
// there's no room to shelve it.
fn shelve_unseen() -> Bool {
  text = Place.kept.text() else return true
  if text == @standing.spent { return true }

  // The slot would keep a second copy of such a text, and can't save over one that isn't UTF-8.
  unseen = json.try_decode<Design>(text) else return shelf.put(text) and Place.kept.clear()
  unseen == @design or not is_own(unseen) or shelf.put(json.encode(unseen))
}

// Another tab has changed the design. The history goes, or Undo would erase that tab's work.
fn adopt() {
  found = @saved.found else {
    @standing.hear(:spoiled)
    return
  }

  // The other tab can't have shelved a design that only this one has.
  may_be_only_copy = @standing.footing != :in_step or @is_racing
  if may_be_only_copy
      and found != @design
      and is_own(@design)
      and not shelf.put(json.encode(@design)) {
    @standing.hear(:no_room_for_both)
    return
  }

  @design = found
  @kept = Kept { text: Place.kept.text(), design: found }
  @standing.hear(:agreed(@kept.text))
  @history.clear()
  @revision += 1
  @last_setting = none
}
