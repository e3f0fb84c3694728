// The changes that a person makes to the open design, and Undo.
import colors { Color }
import extra/undo { History }

import ./autosave
import ./design { Design, Name, Solid }
import ./panel { Measure }
import ./tiling { Role }

pub live design = autosave.design
pub live revision = autosave.revision

var history = History<Design>.new(max_steps: 200)

// The history leads up to this revision. It lapses if another tab makes the next, or Undo would
// erase that tab's work.
var last_made = 0
live has_lapsed = @last_made != @revision

// A run of changes to one setting, such as the letters of a name, is one step to undo.
type Setting = name(Role) | color(Role) | measure(Measure)

var last_setting: Setting? = none

pub live can_undo = not @has_lapsed and @history.can_undo()
pub live can_redo = not @has_lapsed and @history.can_redo()

// Makes one step that can be undone.
pub fn change_to(take design: Design) {
  if design == @design { return }
  change(it => @history.record(replace(edit it, design)))
}

pub fn rename(role: Role, text: Str) {
  name = Name.of(text) else return
  adjust(:name(role), it => it.creature(role).name = name)
}

pub fn recolor(role: Role, color: Color) {
  adjust(:color(role), it => it.creature(role).color = Solid(color))
}

// Returns false, and changes nothing, if the panel can't have that measure.
pub fn set_measure(measure: Measure, millimeters: Int) -> Bool {
  panel = @design.panel.value.changed(measure, millimeters) else return false
  distance = (millimeters - @design.panel.value.get(measure)).abs()

  // A change of 1 mm, as by a field's arrows, joins the last step if that was to the same measure.
  // Any other is a step of its own.
  if distance > 1 { @last_setting = none }
  if distance > 0 { adjust(:measure(measure), it => it.panel.value = panel) }
  true
}

pub fn set_joins_small(joins_small: Bool) {
  var after = @design
  after.panel.value.joins_small = joins_small
  change_to(after)
}

fn adjust(setting: Setting, make_change: fn(edit Design)) {
  is_new_step = @has_lapsed or @last_setting != setting
  change(it => {
    if is_new_step { @history.record(it) }
    make_change(edit it)
  })

  @last_setting = setting
}

pub fn undo() {
  if @can_undo { change(it => @history.undo(edit it)) }
}

pub fn redo() {
  if @can_redo { change(it => @history.redo(edit it)) }
}

fn change(make_change: fn(edit Design)) {
  if @has_lapsed { @history.clear() }
  autosave.change(make_change)
  @last_made = @revision
  @last_setting = none
}
