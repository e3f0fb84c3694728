// The dialog for cutting a whole panel.
import icons { Icon }
import extra/zoomable { Zoomable }
import widgets/dialog { Dialog }

import ./panel { Measure }
import ./pieces { Cutting, cut_up, most_pieces }
import ./plan { plan }
import ./sheet { Sheet }
import ./sheet_file
import ./sheet_view { SheetView }
import ./studio

pub view PanelDialog(on.close) {
  live cutting = cut_up(studio.design.tiling, studio.design.panel.value)

  <Dialog class="preview panel" aria-label="Panel" on.close={on.close()}>
    <div class="viewer">
      if @cutting is some(cutting) {
        <Zoomable label="Plan" fills most={40.0}><Paper sheet={plan(studio.design, cutting)}/></Zoomable>
      } else {
        <p class="alert danger" role="alert">
          "This panel would have over {most_pieces.with_commas()} pieces, which is too many. Try a larger tile size, or a smaller width or height."
        </p>
      }
    </div>
    <div class="stack">
      <h2>"Panel"</h2>
      <Settings/>
      <footer class="row">
        if @cutting is some(cutting) {
          <button on.click={download(cutting)}><Icon name={icons.download}/>"Download plan"</button>
        }
        <button on.click={on.close()}>"Close"</button>
      </footer>
    </div>
  </Dialog>
}

view Paper(sheet: Sheet) {
  <div class="paper" style.--shape="{sheet.size.x / sheet.size.y}">
    <SheetView design={studio.design} sheet={sheet}/>
  </div>
}

fn download(cutting: Cutting) {
  text = sheet_file.write(studio.design, plan(studio.design, cutting))
  Files.download(Files.from_bytes("{studio.design.title()} panel plan.svg", "image/svg+xml", text))
}

// An entry only counts once it's finished, or typing 3001 would set 300 on the way.
view Settings() {
  var mistaken: Measure? = none

  fn enter(measure: Measure, entry: Str) {
    is_taken = entry.to_int() is some(millimeters) and studio.set_measure(measure, millimeters)
    @mistaken = if is_taken { none } else { measure }
  }

  <div class="settings">
    for measure in Measure.all {
      <label class={measure.name}>
        {measure.label}
        <span class="input">
          <input
            type="number"
            aria-label={measure.label}
            min={measure.least}
            max={measure.most}
            value="{studio.design.panel.value.get(measure)}"
            on.change={enter(measure, value)}
          />
          <span>"mm"</span>
        </span>
      </label>
    }
  </div>
  if @mistaken is some(measure) { <p class="alert warning" role="alert">{measure.rule()}</p> }
}
