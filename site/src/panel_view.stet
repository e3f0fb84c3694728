// The dialog for cutting a whole panel.
import widgets/dialog { Dialog }

import ./panel { Measure }
import ./studio

pub view PanelDialog(on.close) {
  <Dialog class="preview panel" aria-label="Panel" on.close={on.close()}>
    <div class="stack">
      <h2>"Panel"</h2>
      <Settings/>
      <footer class="row">
        <button on.click={on.close()}>"Close"</button>
      </footer>
    </div>
  </Dialog>
}

// An entry only counts once it's finished, or typing 3001 would set 300 on the way.
view Settings() {
  var mistaken: Measure? = none

  fn enter(measure: Measure, entry: Str) {
    is_taken = entry.to_int() is some(millimeters) and studio.set_measure(measure, millimeters)
    @mistaken = if is_taken { none } else { measure }
  }

  <div class="settings">
    for measure in Measure.all {
      <label class={measure.name}>
        {measure.label}
        <span class="input">
          <input
            type="number"
            aria-label={measure.label}
            min={measure.least}
            max={measure.most}
            value="{studio.design.panel.value.get(measure)}"
            on.change={enter(measure, value)}
          />
          "mm"
        </span>
      </label>
    }
  </div>
  if @mistaken is some(measure) { <p class="alert warning" role="alert">{measure.rule()}</p> }
}
