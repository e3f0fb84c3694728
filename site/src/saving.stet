// The ways to take a design away from the page.
import icons { Icon }
import widgets/dialog { Dialog }

import ./poster { Density, poster }
import ./sheet { Paper }
import ./studio

pub var is_open = false
var paper = Paper.iso
var density: Density = 8

pub view SaveButtons() {
  <div class="saving">
    <button class="primary" on.click={@is_open = true}><Icon name={icons.image}/>"Poster"</button>
  </div>
  if @is_open { <Preview/> }
}

// The picture is the very file that's downloaded.
view Preview() {
  var file: File? = none

  task make_file {
    restart on @paper, @density, studio.revision

    @file = Files.from_bytes(
      "{studio.design.title()} poster.svg",
      "image/svg+xml",
      poster(studio.design, @paper, @density),
    )
  }

  <Dialog class="preview" aria-label="Poster" on.close={@is_open = false}>
    if @file is some(made) { <img file={made} alt="A preview of the file"/> }
    <div class="stack">
      <h2>"Poster"</h2>
      <label>
        "Paper"
        <select value={edit @paper}>
          for choice in Paper.all { <option value={choice.name}>{choice.label}</option> }
        </select>
      </label>
      <label>"Creatures across" <input type="range" min="3" max="16" value={edit @density}/></label>
      <footer class="row">
        <button class="primary" on.click={Files.download(@file else return)}>
          <Icon name={icons.download}/>"Download SVG"
        </button>
        <button on.click={@is_open = false}>"Close"</button>
      </footer>
    </div>
  </Dialog>
}
