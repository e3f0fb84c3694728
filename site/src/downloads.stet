// The ways to take a design away from the page.
import icons { Icon }
import widgets/dialog { Dialog }

import ./design_file { DesignFileButtons }
import ./panel_view { PanelDialog }
import ./poster { Density, poster }
import ./sheet { Paper, Sheet }
import ./sheet_file
import ./sheet_view { SheetView }
import ./studio
import ./templates { templates }

table Product | title: Str          | about: Str {
  poster      | "Poster"            | "It stays sharp at any size. Open it in a browser or a drawing program to print it."
  templates   | "Cutting templates" | "Print them on card and trace round them, or give the black outlines to a cutting machine."
}

var previewed: Product? = none
var is_panel_open = false
var paper = Paper.iso
var density: Density = 8

pub view DownloadButtons() {
  <section class="downloads">
    <h2>"Save the pair"</h2>
    <button class="primary" on.click={@previewed = :poster}>
      <Icon name={icons.image}/>"Poster"
    </button>
    <button on.click={@previewed = :templates}><Icon name={icons.scissors}/>"Templates"</button>
    <button on.click={@is_panel_open = true}><Icon name={icons.puzzle}/>"Panel"</button>
    <DesignFileButtons/>
  </section>
  if @previewed is some(product) { <Preview product={product}/> }
  if @is_panel_open { <PanelDialog on.close={@is_panel_open = false}/> }
}

fn sheet_for(product: Product) -> Sheet {
  match product {
    :poster => poster(studio.design, @paper, @density)
    :templates => templates(studio.design, @paper)
  }
}

fn download(product: Product) {
  text = sheet_file.write(studio.design, sheet_for(product))
  Files.download(
    Files.from_bytes("{studio.design.title()} {product.name}.svg", "image/svg+xml", text)
  )
}

view Preview(product: Product) {
  <Dialog class="preview" aria-label={product.title} on.close={@previewed = none}>
    <SheetView design={studio.design} sheet={sheet_for(product)}/>
    <div class="stack">
      <h2>{product.title}</h2>
      <p class="muted">{product.about}</p>
      <Options product={product}/>
      <footer class="row">
        <button class="primary" autofocus on.click={download(product)}>
          <Icon name={icons.download}/>"Download SVG"
        </button>
        <button on.click={@previewed = none}>"Close"</button>
      </footer>
    </div>
  </Dialog>
}

view Options(product: Product) {
  <label>
    "Paper"
    <select value={edit @paper}>
      for choice in Paper.all {
        <option value={choice.name}>
          {if product == :poster { choice.poster_name } else { choice.page_name }}
        </option>
      }
    </select>
  </label>
  if product == :poster {
    <label>
      <span>"Creatures across: " <output>"{@density}"</output></span>
      <input type="range" aria-label="Creatures across" min="3" max="16" value={edit @density}/>
    </label>
  }
}
