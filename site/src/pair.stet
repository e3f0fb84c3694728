// The two creatures by themselves, with the share of the page that each one has.
import colors
import ./layout { extent }
import ./pattern { Body, Drawing }
import ./report { percent }

import ./design { longest_name }
import ./hand
import ./studio
import ./svg
import ./tiling { Role }
import ./vector { Bounds, Vector }

pub view Pair() {
  <section class="pair" aria-label="The two creatures">
    for role in Role.all { <Portrait role={role}/> }
    <div class="balance">
      for role in Role.all {
        <span class="share">{percent(hand.shown.tiling.share(role))}</span>
      }
      <div class="bar" aria-hidden="true">
        for role in Role.all {
          <i
            style.flex-grow="{hand.shown.tiling.share(role)}"
            style.background-color="{hand.shown.creature(role).color.rgb}"
          ></i>
        }
      </div>
    </div>
  </section>
}

// Both portraits have a frame of this size, so that the creatures are at one scale.
live frame =
  Bounds.around(Role.all.map(role => extent(hand.shown.tiling, role).size())).high + 100.0

view Portrait(role: Role) {
  live middle = extent(hand.shown.tiling, role).middle()
  live creature = studio.design.creature(role)

  <div class="portrait">
    <svg
      viewBox={svg.view_box(Bounds { low: @middle - @frame / 2.0, high: @middle + @frame / 2.0 })}
      aria-hidden="true"
    >
      <Body drawing={Drawing(:portraits)} design={hand.shown} role={role}/>
    </svg>
    <input
      type="color"
      aria-label="Color of the {role.name} creature"
      value={svg.hex(@creature.color.rgb)}
      on.input={studio.recolor(role, colors.parse(value) else return)}
    />
    <input
      aria-label="Name of the {role.name} creature"
      maxlength={longest_name}
      value={@creature.name[..]}
      on.input={studio.rename(role, value)}
    />
  </div>
}
