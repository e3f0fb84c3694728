// The person's own designs, to go back to.
import icons { Icon }
import widgets/dialog

import ./autosave
import ./fresh_start
import ./pattern { Drawing, Thumbnail }
import ./shelf

pub view Shelf() {
  if shelf.entries.any(entry => entry.design is not none) {
    <section class="shelf">
      <h2>"Your designs"</h2>
      <ul class="choices" tabindex="-1">
        for entry in shelf.entries {
          design = entry.design else continue
          <li>
            <button class="plain open" on.click={fresh_start.open(design)}>
              <Thumbnail drawing={Drawing(:shelf, number: entry.number)} design={design}/>
              {design.title()}
            </button>
            <button
              class="icon remove"
              aria-label="Remove {design.title()}"
              data-tip="Remove"
              on.click={ask_to_remove(design.title(), entry.text)}
            >
              <Icon name={icons.x}/>
            </button>
          </li>
        }
      </ul>
    </section>
  }
}

action ask_to_remove(title: Text, text: Text) {
  skip if running

  agrees = await dialog.confirm(
    "Remove {title} from your designs?",
    detail: "Undo won’t put it back.",
    accept: "Remove",
    decline: "Keep it",
    is_destructive: true,
  )
  if agrees { autosave.discard(text) }
}
