// The dialog for cutting a whole panel.
import icons { Icon }
import extra/data_table
import extra/zoomable { Zoomable }
import widgets/dialog { Dialog }

import ./cutting { Cutting }
import ./cutting_sheet { sheet_title }
import ./panel { Measure }
import ./panel_files
import ./panel_words { joined_pieces, small_pieces, tally, too_large, too_many }
import ./pieces { cut_up }
import ./sheet_view { SheetView }
import ./stock { Nesting, Stock, nest }
import ./studio
import ./tiling { Role }
import ./unsaved { UnsavedSign }

var stock = Stock.a4

// The pieces are only worked out while this is open, so they cost nothing while a person draws.
pub view PanelDialog(on.close) {
  var wanted_page: Size = 0

  live cutting = cut_up(studio.design.tiling, studio.design.panel.value)
  live nesting: Nesting? = if @cutting is some(cutting) { nest(cutting, @stock) } else { none }
  live page: Size = min(@wanted_page, @nesting?.headings.size else 0)

  <Dialog class="preview panel" aria-label="Panel" on.close={on.close()}>
    <div class="viewer">
      if @cutting is some(cutting) {
        <Pages cutting={cutting} nesting={@nesting} page={@page} on.turn={@wanted_page = value}/>
      } else {
        <p class="empty">"There’s no plan to show."</p>
      }
    </div>
    <div class="stack">
      <h2>"Panel"</h2>
      <UnsavedSign/>
      <Settings/>
      if @cutting is some(cutting) {
        if @nesting is none {
          <p class="alert danger" role="alert">{too_large(studio.design, cutting, @stock)}</p>
        }
        <Tallies cutting={cutting} nesting={@nesting}/>
        <p class="small-pieces" role="status">
          if studio.design.panel.value.joins_small { "{joined_pieces(cutting)} " }
          {small_pieces(cutting)}
        </p>
      } else {
        <p class="alert danger" role="alert">{too_many()}</p>
      }
      <p class="muted">
        "The tile size is the shortest distance between two pins of a tile. "
        "The shifts move the pattern under the panel."
      </p>
      <footer>
        if panel_files.download_all.running { <Progress/> }
        if @cutting is some(cutting) and @nesting is some(nesting) {
          <Downloads cutting={cutting} nesting={nesting} page={@page}/>
        }
        <button class="end" on.click={on.close()}>"Close"</button>
      </footer>
    </div>
  </Dialog>
}

view Pages(cutting: Cutting, nesting: Nesting?, page: Size, on.turn: Size) {
  live titles = (nesting?.headings else []).map(heading => sheet_title(studio.design, heading))
  live sheet = panel_files.page(studio.design, cutting, nesting, page)

  <Zoomable
    label="The plan and the sheets"
    fills
    most={40.0}
    index={page}
    count={@titles.size + 1}
    on.swipe={on.turn(value)}
  >
    <div class="paper" style.--shape="{@sheet.size.x / @sheet.size.y}">
      <SheetView design={studio.design} sheet={@sheet}/>
    </div>
  </Zoomable>
  <div class="pager">
    <button class="icon" aria-label="Previous" disabled={page == 0} on.click={on.turn(page - 1)}>
      <Icon name={icons.chevron_left}/>
    </button>
    <select aria-label="Showing" value={page} on.change={on.turn(value)}>
      <option value="0">"Plan"</option>
      for i, title in @titles key i { <option value="{i + 1}">{title}</option> }
    </select>
    <button
      class="icon"
      aria-label="Next"
      disabled={page == @titles.size}
      on.click={on.turn(page + 1)}
    >
      <Icon name={icons.chevron_right}/>
    </button>
  </div>
}

const columns = [
  data_table.column("creature", "Creature", sortable: false),
  data_table.column("pieces", "Pieces", sortable: false, numeric: true),
  data_table.column("whole", "Whole", sortable: false, numeric: true),
  data_table.column("mirrored", "Mirrored", sortable: false, numeric: true),
  data_table.column("sheets", "Sheets", sortable: false, numeric: true),
]

view Tallies(cutting: Cutting, nesting: Nesting?) {
  live tallies = Role.all.map(role => tally(studio.design, cutting, nesting, role))
  live table = data_table.table(@tallies, row => row.creature, columns)

  <data_table.Table table={@table} label="Pieces of each creature" cards={false} class="tallies"/>
}

view Downloads(cutting: Cutting, nesting: Nesting, page: Size) {
  <button
    class="primary"
    disabled={panel_files.download_all.running}
    on.click={panel_files.download_all(studio.design, cutting, nesting)}
  >
    <Icon name={icons.download}/>"Download all"
  </button>
  <button on.click={panel_files.download(studio.design, cutting, nesting, page)}>
    if page == 0 { "Download plan" } else { "Download sheet" }
  </button>
}

view Progress() {
  <p class="progress row">
    <span>"Downloading {panel_files.progress.0} of {panel_files.progress.1} files…"</span>
    <button class="small" on.click={panel_files.download_all.stop()}>"Stop"</button>
  </p>
}

// An entry only counts once it's finished, or typing 3001 would set 300 on the way.
view Settings() {
  var mistaken: Measure? = none

  fn enter(measure: Measure, entry: Str) {
    is_taken = entry.to_int() is some(millimeters) and studio.set_measure(measure, millimeters)
    @mistaken = if is_taken { none } else { measure }
  }

  <div class="settings">
    for measure in Measure.all {
      <label>
        {measure.label}
        <span class="input">
          <input
            type="number"
            aria-label={measure.label}
            min={measure.least}
            max={measure.most}
            value="{studio.design.panel.value.get(measure)}"
            on.change={enter(measure, value)}
          />
          <span>"mm"</span>
        </span>
      </label>
    }
    <label>
      "Sheet size"
      <select value={edit @stock}>
        for choice in Stock.all { <option value={choice.name}>{choice.label}</option> }
      </select>
    </label>
  </div>
  <label>
    <input
      type="checkbox"
      checked={studio.design.panel.value.joins_small}
      on.change={studio.set_joins_small(checked)}
    />
    "Join small pieces"
  </label>
  if @mistaken is some(measure) { <p class="alert warning" role="alert">{measure.rule()}</p> }
}
