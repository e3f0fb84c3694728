// The pattern at full size, where all the drawing is done.
import ./camera
import ./layout { pairs_over }
import ./pattern { Pattern }
import ./studio
import ./svg

pub view Stage() {
  live pairs = pairs_over(studio.design.tiling, camera.visible)

  <svg id="stage" viewBox={svg.view_box(camera.visible)} role="img" aria-label="The pattern">
    <g class="tiles"><Pattern id="pair" design={studio.design} pairs={@pairs}/></g>
  </svg>
}
