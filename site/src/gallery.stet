// The designs that a person can start from.
import ./design { Design }
import ./examples
import ./floor { Floor }
import ./fresh_start
import ./pattern { Drawing, Thumbnail }
import ./studio

pub view Gallery() {
  <section>
    <h2>"Start from a plain floor"</h2>
    <div class="choices">
      for floor in Floor.all {
        <button
          class="plain"
          aria-pressed={studio.design.tiling.floor == floor}
          data-tip={floor.summary}
          on.click={fresh_start.open(Design.plain(floor))}
        >
          <Thumbnail
            drawing={Drawing(:floors, number: Int(floor))}
            design={examples.flagged(floor)}
          />
          {floor.title}
        </button>
      }
    </div>
  </section>
  <section>
    <h2>"Or from a finished pair"</h2>
    <div class="choices">
      for i, example in examples.all key i {
        <button class="plain" on.click={fresh_start.open(example)}>
          <Thumbnail drawing={Drawing(:examples, number: i)} design={example}/>
          {example.title()}
        </button>
      }
    </div>
  </section>
}
