// The design that's open, and its history. It's kept in the browser at every change.
import colors { Color }
import storage
import extra/undo { History }
import widgets/toasts

import ./design { Design, Name, Solid }
import ./examples
import ./tiling { Role }

// Only this area outlasts a browser that's killed. Any other can lose a minute's work.
live saved = storage.slot("design", examples.all[0], area: :unsent, on.outside_change: adopt())

// Earlier versions of the page kept the design here.
live saved_earlier = storage.slot("design", examples.all[0], area: :local)

pub var design = @saved.found else @saved_earlier.value
var history = History<Design>.new(max_steps: 200)

// This goes up at every change, so that work which began on an earlier design can be dropped.
pub var revision = 0

// A run of changes to one setting, such as the letters of a name, is one step to undo.
type Setting = name(Role) | color(Role)

var last_setting: Setting? = none

pub live can_undo = @history.can_undo()
pub live can_redo = @history.can_redo()

// Makes one step that can be undone.
pub fn change_to(take design: Design) {
  if design == @design { return }
  @history.record(replace(edit @design, design))
  changed()
}

// Replaces the whole design, and says how to get the old one back if it was the person's own.
pub fn start_from(take design: Design) {
  is_own = not examples.all.has(@design) and @design != Design.plain(@design.tiling.floor)
  if is_own and design != @design {
    toasts.show("Undo brings back {@design.title()}, until you leave this page.")
  }

  change_to(design)
}

pub fn rename(role: Role, text: Str) {
  name = Name.of(text) else return
  adjust(:name(role), it => it.creature(role).name = name)
}

pub fn recolor(role: Role, color: Color) {
  adjust(:color(role), it => it.creature(role).color = Solid(color))
}

fn adjust(setting: Setting, change: fn(edit Design)) {
  if @last_setting != setting { @history.record(@design) }
  change(edit @design)
  changed()
  @last_setting = setting
}

pub fn undo() {
  if @history.undo(edit @design) { changed() }
}

pub fn redo() {
  if @history.redo(edit @design) { changed() }
}

fn changed() {
  @revision += 1
  @last_setting = none
  @saved.set(@design)
}

// Another tab has changed the design. The history goes, or Undo would erase that tab's work.
fn adopt() {
  // If the storage has only been cleared, what's open here is the last copy.
  @design = @saved.found else return
  @history.clear()
  @revision += 1
  @last_setting = none
}
