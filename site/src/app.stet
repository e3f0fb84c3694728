// The page: a stage to draw on, and a panel beside it.
import widgets/tooltips { Tooltips }

import ./gallery
import ./stage { Stage }

view Page() {
  <div class="app">
    <header>
      <h1>"Two Creatures, " <em>"One Edge"</em></h1>
      <p>"Redraw one, and its partner gives up exactly that space."</p>
    </header>
    <main><Stage/></main>
    <aside><gallery.Floors/></aside>
    <Tooltips/>
  </div>
}
