// The sign that shows for as long as a reload would lose the open design.
import ./autosave

pub view UnsavedSign() {
  if autosave.safety != :saved {
    <p class="unsaved" role="alert">
      if autosave.safety == :no_room_for_both {
        "This browser has no room to keep both this design and the one that it has. This one isn’t saved, so keep a copy."
      } else {
        "This design isn’t saved, so keep a copy."
      }
    </p>
  }
}
