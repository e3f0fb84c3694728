// Opens another design in place of the one that's open, which first goes on the shelf if it's the
// person's own.
import json
import widgets/dialog
import widgets/toasts

import ./autosave
import ./design { Design }
import ./examples { is_own }
import ./shelf
import ./studio

pub action open(take design: Design) {
  restart if running

  while design != studio.design {
    leaving = copy studio.design
    if not await may_leave(leaving) { return }

    // Another tab may have changed the design meanwhile, and the answer wasn't about that one.
    if studio.design == leaving { studio.change_to(copy design) }
  }

  autosave.note_fresh_start()
}

fn may_leave(design: Design) -> Bool {
  // The browser has all of a person's design, or they've agreed to lose it.
  spec text = json.encode(design)
  claim if result and is_own(design) {
    Storage.set(:unsent, _, text) returned true
      or Storage.get(:unsent, _) returned some(text)
      or dialog.confirm returned true
  }

  if not is_own(design) { return true }
  if shelf.put(json.encode(design)) {
    toasts.show("{design.title()} is kept with your designs.")
    return true
  }

  agrees = await dialog.confirm(
    "This browser has no room to keep {design.title()}",
    detail: "To save it, leave it open, and then keep a copy or remove some of your designs.",
    accept: "Go on without it",
    decline: "Leave it open",
    is_destructive: true,
  )
  if agrees and design == studio.design {
    toasts.show("Undo brings back {design.title()}, until you leave this page.")
  }

  agrees
}
