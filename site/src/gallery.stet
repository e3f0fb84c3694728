// The designs that a person can start from.
import ./design { Design }
import ./floor { Floor }
import ./pattern { Thumbnail }
import ./studio

pub view Floors() {
  <section>
    <h2>"Start from a plain floor"</h2>
    <div class="choices">
      for floor in Floor.all {
        <button
          class="plain"
          aria-pressed={studio.design.tiling.floor == floor}
          data-tip={floor.summary}
          on.click={studio.change_to(Design.plain(floor))}
        >
          <Thumbnail number={10 + Int(floor)} design={Design.plain(floor)}/>
          {floor.title}
        </button>
      }
    </div>
  </section>
}
