// Kept designs that can't be read. Each has a notice, and stays in the browser until that's
// dismissed.
import icons { Icon }
import storage

import ./autosave
import ./places { Place, design_key }
import ./shelf

var stored = Place.all.map(place => place.text())

live other_tabs = storage.watch(design_key, on.outside_change: refresh())

fn refresh() { @stored = Place.all.map(place => place.text()) }

live texts: List<Text> = Set.of(
  Place.all.filter(place => is_unread(place)).filter_map(place => copy @stored[Int(place)])
    + shelf.entries.filter(entry => entry.design is none).map(entry => copy entry.text)
).keys()

fn is_unread(place: Place) -> Bool {
  match place {
    :kept => autosave.is_kept_unreadable
    :kept_earlier => autosave.is_earlier_unreadable
    :set_aside | :set_aside_earlier => true
  }
}

pub view UnreadNotices() {
  <div class="unread">
    for text in @texts {
      <div class="alert warning" role="alert">
        <strong>"A kept design couldn’t be read."</strong>
        <span>"Its text is still here, until you dismiss this."</span>
        <div class="row">
          <button class="small" on.click={download(text)}>
            <Icon name={icons.download}/>"Download its text"
          </button>
          <button class="ghost small" on.click={dismiss(text)}>"Dismiss"</button>
        </div>
      </div>
    }
  </div>
}

fn download(text: Str) {
  Files.download(Files.from_bytes("Unreadable design.txt", "text/plain", text))
}

fn dismiss(text: Str) {
  for place in Place.all {
    if place.text() == text { _ = place.clear() }
  }

  autosave.discard(text)
  refresh()
}
