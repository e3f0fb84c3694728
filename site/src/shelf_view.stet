// The person's own designs, to go back to.
import ./pattern { Thumbnail }
import ./shelf
import ./studio

pub view Shelf() {
  if not shelf.entries.is_empty() {
    <section class="shelf">
      <h2>"Your designs"</h2>
      <ul class="choices">
        for i, entry in shelf.entries {
          design = entry.design else continue
          <li>
            <button class="plain open" on.click={studio.start_from(design)}>
              <Thumbnail number={200 + i} design={design}/>
              {design.title()}
            </button>
          </li>
        }
      </ul>
    </section>
  }
}
