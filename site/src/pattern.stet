// Draws a design. The pair is drawn once, and every tile on the page is a use of that one drawing.
import ./design { Design }
import ./floor { Floor }
import ./layout { pairs_over }
import ./motion { Motion }
import ./svg
import ./tiling { Role }
import ./vector { Bounds, Vector }

// `id` has to be unique on the page.
pub view Pattern(id: HtmlName, design: Design, pairs: [Motion]) {
  <Repeated id={id} floor={design.tiling.floor} pairs={pairs}>
    for role in Role.all { <Body design={design} role={role}/> }
  </Repeated>
}

// Draws its children wherever there's a pair.
pub view Repeated(id: HtmlName, floor: Floor, pairs: [Motion], children: view()) {
  <defs><g id={id}>children()</g></defs>
  for pair in pairs key pair { <use href="#{id}" transform={svg.transform(floor, pair)}/> }
}

pub view Body(design: Design, role: Role) {
  live outline = svg.outline_path(design.tiling, role)

  <path class="body {role.name}" d={@outline} fill="{design.creature(role).color}"/>
}

const swatch = Bounds { low: Vector(-4000.0, -3000.0), high: Vector(4000.0, 3000.0) }

pub view Thumbnail(id: HtmlName, design: Design) {
  <svg viewBox={svg.view_box(swatch)} aria-hidden="true">
    <Pattern id={id} design={design} pairs={pairs_over(design.tiling, swatch)}/>
  </svg>
}
