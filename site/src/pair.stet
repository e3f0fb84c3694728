// The two creatures by themselves, with the share of the page that each one has.
import ./layout { placed, ring }
import ./motion { Motion }
import ./pattern { Body }
import ./report { percent }
import ./studio
import ./svg
import ./tiling { Role }
import ./vector { Bounds }

pub view Pair() {
  <section class="pair" aria-label="The two creatures">
    for role in Role.all { <Portrait role={role}/> }
    <div class="balance">
      for role in Role.all {
        <span class="share">{percent(studio.design.tiling.share(role))}</span>
      }
      <div class="bar" aria-hidden="true">
        for role in Role.all {
          <i
            style.flex-grow="{studio.design.tiling.share(role)}"
            style.background-color="{studio.design.creature(role).color}"
          ></i>
        }
      </div>
    </div>
  </section>
}

view Portrait(role: Role) {
  live tiling = studio.design.tiling
  live frame = Bounds.around(placed(@tiling.floor, Motion {}, ring(@tiling, role))).grown(80.0)

  <div class="portrait">
    <svg viewBox={svg.view_box(@frame)} aria-hidden="true">
      <Body design={studio.design} role={role}/>
    </svg>
    {studio.design.name(role)}
  </div>
}
