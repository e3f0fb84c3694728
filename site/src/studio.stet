// The design that's open, and its history. It's kept in the browser at every change.
import colors { Color }
import json
import storage
import extra/undo { History }
import widgets/dialog
import widgets/toasts

import ./design { Design, Name, Solid }
import ./examples
import ./panel { Measure }
import ./shelf
import ./tiling { Role }

// Only this area outlasts a browser that's killed. Any other can lose a minute's work.
live saved = storage.slot("design", examples.all[0], area: :unsent, on.outside_change: adopt())

// Earlier versions of the page kept the design here.
live saved_earlier = storage.slot("design", examples.all[0], area: :local)

pub live is_kept_unreadable = @saved.is_unreadable
pub live is_earlier_unreadable = @saved_earlier.is_unreadable

pub var design = @saved.found else @saved_earlier.value
var history = History<Design>.new(max_steps: 200)

// The kept text that this tab may save over, since it saved it, took it in or discarded it.
var seen_text: Text? = if @saved.is_unreadable { none } else { kept_text() }

// Whether the browser lacks the open design, since a save failed, or it was cleared or damaged.
var is_last_copy = false

// This goes up at every change, so that work which began on an earlier design can be dropped.
pub var revision = 0

// A run of changes to one setting, such as the letters of a name, is one step to undo.
type Setting = name(Role) | color(Role) | measure(Measure)

var last_setting: Setting? = none

pub live can_undo = @history.can_undo()
pub live can_redo = @history.can_redo()

// Makes one step that can be undone.
pub fn change_to(take design: Design) {
  if design == @design { return }
  @history.record(replace(edit @design, design))
  changed()
}

// Replaces the whole design. If the one that's open is the person's own, it first goes on the
// shelf.
pub action start_from(take design: Design) {
  restart if running

  while design != @design {
    leaving = copy @design
    if not await may_leave(leaving) { return }

    // Another tab may have changed the design meanwhile, and the answer wasn't about that one.
    if @design == leaving { change_to(copy design) }
  }

  // Until a save works, other tabs have the old design open, and may take its copy off the shelf.
  if @is_last_copy and shelf.entries.any(entry => entry.text == @seen_text) { @seen_text = none }
}

fn is_own(design: Design) -> Bool {
  not examples.all.has(design) and design != Design.plain(design.tiling.floor)
}

fn may_leave(design: Design) -> Bool {
  // The browser has all of a person's design, or they've agreed to lose it.
  spec text = json.encode(design)
  claim if result and is_own(design) {
    Storage.set(:unsent, _, text) returned true
      or Storage.get(:unsent, _) returned some(text)
      or dialog.confirm returned true
  }

  if not is_own(design) { return true }
  if shelf.put(json.encode(design)) {
    toasts.show("{design.title()} is kept with your designs.")
    return true
  }

  agrees = await dialog.confirm(
    "This browser has no room to keep {design.title()}",
    detail: "To save it, leave it open, and then keep a copy or remove some of your designs.",
    accept: "Go on without it",
    decline: "Leave it open",
    is_destructive: true,
  )
  if agrees and design == @design {
    toasts.show("Undo brings back {design.title()}, until you leave this page.")
  }

  agrees
}

pub fn rename(role: Role, text: Str) {
  name = Name.of(text) else return
  adjust(:name(role), it => it.creature(role).name = name)
}

pub fn recolor(role: Role, color: Color) {
  adjust(:color(role), it => it.creature(role).color = Solid(color))
}

// Returns false, and changes nothing, if the panel can't have that measure.
pub fn set_measure(measure: Measure, millimeters: Int) -> Bool {
  panel = @design.panel.value.changed(measure, millimeters) else return false
  distance = (millimeters - @design.panel.value.get(measure)).abs()

  // Each number that's typed is a step to undo, but a press on a field's arrows joins the last.
  if distance > 1 { @last_setting = none }
  if distance > 0 { adjust(:measure(measure), it => it.panel.value = panel) }
  true
}

pub fn set_joins_small(joins_small: Bool) {
  var after = @design
  after.panel.value.joins_small = joins_small
  change_to(after)
}

fn adjust(setting: Setting, change: fn(edit Design)) {
  if @last_setting != setting { @history.record(@design) }
  change(edit @design)
  changed()
  @last_setting = setting
}

pub fn undo() {
  if @history.undo(edit @design) { changed() }
}

pub fn redo() {
  if @history.redo(edit @design) { changed() }
}

fn changed() {
  @revision += 1
  @last_setting = none
  save()
}

fn kept_text() -> Text? { Storage.get(:unsent, "design") }

fn save() {
  if not shelve_unseen() {
    @is_last_copy = true
    warn_of_no_room()
    return
  }

  @saved.set(@design)
  @is_last_copy = @saved.has_failed
  if not @saved.has_failed { @seen_text = kept_text() }
}

// Takes a text off the shelf, as the person has asked, and gives its room to the open design.
pub fn discard(text: Str) {
  shelf.remove(text)

  // If another tab saved that very design, saving over it mustn't put it back on the shelf.
  if kept_text() == text { @seen_text = text }
  save_again()
}

action save_again() {
  overlap if running

  if not @is_last_copy and not has_unseen_text() { return }
  save()

  // Another tab may be saving in the same room, and not have heard. While this runs, `adopt`
  // doesn't count on the save.
  await sleep(1s)
}

live shelf_changes = storage.watch("shelf/", on.outside_change: use_room_from_other_tab())

// The person is in that tab, so its design has the first call on the room, and isn't replaced.
action use_room_from_other_tab() {
  restart if running

  await sleep(250ms)
  if not has_unseen_text() { save_again() }
}

fn has_unseen_text() -> Bool { kept_text() is some(text) and text != @seen_text }

// A tab misses what others save while it's frozen, or after a save of its own has failed. Their
// design mustn't be written over, and nor must a text that can't be read. This returns false if
// there's no room to shelve it.
fn shelve_unseen() -> Bool {
  text = kept_text() else return true
  if text == @seen_text { return true }

  // The slot would keep a second copy of such a text, and can't save over one that isn't UTF-8.
  unseen = json.try_decode<Design>(text)
    else return shelf.put(text) and Storage.set(:unsent, "design", none)
  unseen == @design or not is_own(unseen) or shelf.put(json.encode(unseen))
}

// Another tab has changed the design. The history goes, or Undo would erase that tab's work.
fn adopt() {
  found = @saved.found else {
    @is_last_copy = true
    return
  }

  // The other tab can't have shelved a design that only this one has.
  if (@is_last_copy or save_again.running)
      and found != @design
      and is_own(@design)
      and not shelf.put(json.encode(@design)) {
    warn_of_no_room()
    return
  }

  @design = found
  @seen_text = kept_text()
  @is_last_copy = false
  @history.clear()
  @revision += 1
  @last_setting = none
}

action warn_of_no_room() {
  skip if running

  toasts.show(
    "This browser has no room to keep both this design and the one that it has. This one isn’t saved, so keep a copy.",
    kind: :error,
    duration: 10s,
  )
  await sleep(10s)
}
