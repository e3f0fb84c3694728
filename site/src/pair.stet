// The two creatures by themselves, with the share of the page that each one has.
import ./layout { placed, ring }
import ./motion { Motion }
import ./pattern { Body }
import ./report { percent }
import ./hand
import ./svg
import ./tiling { Role }
import ./vector { Bounds }

pub view Pair() {
  <section class="pair" aria-label="The two creatures">
    for role in Role.all { <Portrait role={role}/> }
    <div class="balance">
      for role in Role.all {
        <span class="share">{percent(hand.shown.tiling.share(role))}</span>
      }
      <div class="bar" aria-hidden="true">
        for role in Role.all {
          <i
            style.flex-grow="{hand.shown.tiling.share(role)}"
            style.background-color="{hand.shown.creature(role).color}"
          ></i>
        }
      </div>
    </div>
  </section>
}

view Portrait(role: Role) {
  live tiling = hand.shown.tiling
  live frame = Bounds.around(placed(@tiling.floor, Motion {}, ring(@tiling, role))).grown(80.0)

  <div class="portrait">
    <svg viewBox={svg.view_box(@frame)} aria-hidden="true">
      <Body number={1} design={hand.shown} role={role}/>
    </svg>
    {hand.shown.name(role)}
  </div>
}
