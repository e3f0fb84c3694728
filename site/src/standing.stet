// How one tab stands toward the kept text, which is the one copy of the open design that all tabs
// save over. It says which of the two has to go on the shelf before the other takes its place.

pub type Footing =
  // Nothing has gone wrong since this tab last saved the open design, or read it.
  | in_step
  // The browser may lack the open design, since a save failed or the kept text was spoiled.
  | behind
  // It's behind, and another design is in its way. The shelf has room for neither.
  | blocked

// `spent` is the one text that this tab may save over without shelving it. It goes with any
// footing, since a failed save leaves the last good one where it was.
pub type Standing { pub readonly footing: Footing, pub readonly spent: Text? }

// All that can change a standing.
pub type News =
  // The kept text is now the open design, since this tab has saved it or taken it in.
  | agreed(kept: Text?)
  | save_failed
  // The kept text has been cleared or damaged.
  | spoiled
  | no_room_for_both
  // The person has taken the kept text's very design off the shelf, so it mustn't go back there.
  | discarded(kept: Text)
  // The person has left the spent design on the shelf, and opened another.
  | left_on_shelf

pub fn Standing.new(take spent: Text?) -> Standing { Standing { footing: :in_step, spent } }

pub fn Standing.hear(edit self, take news: News) {
  match news {
    :agreed(kept) => self = Standing(kept)
    :save_failed => @footing = :behind
    :spoiled => if @footing == :in_step { @footing = :behind }
    :no_room_for_both => @footing = :blocked
    :discarded(kept) => @spent = kept

    // Until a save works, other tabs have that design open, and may take its copy off the shelf.
    :left_on_shelf => if @footing != :in_step { @spent = none }
  }
}
