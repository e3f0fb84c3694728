// The design that's open, and its history. It's kept in the browser at every change.
import colors { Color }
import json
import storage
import extra/undo { History }
import widgets/dialog
import widgets/toasts

import ./design { Design, Name, Solid }
import ./examples
import ./shelf
import ./tiling { Role }

// Only this area outlasts a browser that's killed. Any other can lose a minute's work.
live saved = storage.slot("design", examples.all[0], area: :unsent, on.outside_change: adopt())

// Earlier versions of the page kept the design here.
live saved_earlier = storage.slot("design", examples.all[0], area: :local)

pub var design = @saved.found else @saved_earlier.value
var history = History<Design>.new(max_steps: 200)

// This goes up at every change, so that work which began on an earlier design can be dropped.
pub var revision = 0

// A run of changes to one setting, such as the letters of a name, is one step to undo.
type Setting = name(Role) | color(Role)

var last_setting: Setting? = none

pub live can_undo = @history.can_undo()
pub live can_redo = @history.can_redo()

// Makes one step that can be undone.
pub fn change_to(take design: Design) {
  if design == @design { return }
  @history.record(replace(edit @design, design))
  changed()
}

// Replaces the whole design. If the one that's open is the person's own, it first goes on the shelf.
pub action start_from(take design: Design) {
  restart if running

  while design != @design and is_own(@design) {
    leaving = copy @design
    if shelf.put(json.encode(leaving)) {
      toasts.show("{leaving.title()} is kept with your designs.")
      break
    }

    if not await agrees_to_lose(leaving) { return }

    // Another tab may have changed the design meanwhile, and the answer wasn't about that one.
    if @design == leaving {
      toasts.show("Undo brings back {leaving.title()}, until you leave this page.")
      break
    }
  }

  change_to(design)
}

fn is_own(design: Design) -> Bool {
  not examples.all.has(design) and design != Design.plain(design.tiling.floor)
}

fn agrees_to_lose(design: Design) -> Bool {
  await dialog.confirm(
    "This browser has no room to keep {design.title()}",
    detail: "To save it, leave it open, and then keep a copy or remove some of your designs.",
    accept: "Go on without it",
    decline: "Leave it open",
    is_destructive: true,
  )
}

pub fn rename(role: Role, text: Str) {
  name = Name.of(text) else return
  adjust(:name(role), it => it.creature(role).name = name)
}

pub fn recolor(role: Role, color: Color) {
  adjust(:color(role), it => it.creature(role).color = Solid(color))
}

fn adjust(setting: Setting, change: fn(edit Design)) {
  if @last_setting != setting { @history.record(@design) }
  change(edit @design)
  changed()
  @last_setting = setting
}

pub fn undo() {
  if @history.undo(edit @design) { changed() }
}

pub fn redo() {
  if @history.redo(edit @design) { changed() }
}

fn changed() {
  @revision += 1
  @last_setting = none
  @saved.set(@design)
}

// Another tab has changed the design. The history goes, or Undo would erase that tab's work.
fn adopt() {
  // If the storage has only been cleared, what's open here is the last copy.
  @design = @saved.found else return
  @history.clear()
  @revision += 1
  @last_setting = none
}
