// The design that's open, and its history.
import extra/undo { History }

import ./design { Design }

pub var design = Design.plain(:slide)
var history = History<Design>.new(max_steps: 200)

// This goes up at every change, so that work which began on an earlier design can be dropped.
pub var revision = 0

pub live can_undo = @history.can_undo()
pub live can_redo = @history.can_redo()

// Makes one step that can be undone.
pub fn change_to(take design: Design) {
  if design == @design { return }
  @history.record(replace(edit @design, design))
  changed()
}

pub fn undo() {
  if @history.undo(edit @design) { changed() }
}

pub fn redo() {
  if @history.redo(edit @design) { changed() }
}

fn changed() { @revision += 1 }
