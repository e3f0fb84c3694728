// Draws a design. The pair is drawn once, and every tile on the page is a use of that one drawing.
import ./design { Design }
import ./detail { Mark, line_width, marks }
import ./floor { Floor }
import ./layout { pairs_over }
import ./motion { Motion }
import ./svg
import ./tiling { Role }
import ./vector { Bounds, Vector }

// The parts of the page that draw a design.
pub type Venue = stage | portraits | floors | examples | shelf | poster | templates

// This goes into a drawing's ids, since the whole page shares those. `number` tells apart the
// drawings of a venue that has several.
pub data Drawing { venue: Venue, number: Int }

pub fn Drawing.new(venue: Venue, number: Int = 0) -> Drawing { Drawing { venue, number } }

pub view Pattern(drawing: Drawing, design: Design, pairs: [Motion]) {
  <Repeated
    id="pair-{Int(drawing.venue)}-{drawing.number}"
    floor={design.tiling.floor}
    pairs={pairs}
  >
    for role in Role.all {
      <Body drawing={drawing} design={design} role={role}/>
    }
  </Repeated>
}

// Draws its children wherever there's a pair.
pub view Repeated(id: HtmlName, floor: Floor, pairs: [Motion], children: view()) {
  <defs><g id={id}>children()</g></defs>
  for pair in pairs key pair { <use href="#{id}" transform={svg.transform(floor, pair)}/> }
}

pub view Body(drawing: Drawing, design: Design, role: Role) {
  <Coloring drawing={drawing} design={design} role={role}/>
  <path
    class="outline"
    d={svg.outline_path(design.tiling, role)}
    fill="none"
    stroke={svg.dark}
    stroke-width={svg.outline_width}
  />
}

// A creature's details are cut off at its outline, so that they never stray onto a neighbor.
pub view Coloring(drawing: Drawing, design: Design, role: Role) {
  live outline = svg.outline_path(design.tiling, role)
  live color = design.creature(role).color.rgb
  live floor = design.tiling.floor
  live details = design.creature(role).details

  <clipPath id="clip-{Int(drawing.venue)}-{drawing.number}-{Int(role)}">
    <path d={@outline}/>
  </clipPath>
  <path class="body {role.name}" d={@outline} fill="{@color}"/>
  <g
    class="details {role.name}"
    clip-path="url(#clip-{Int(drawing.venue)}-{drawing.number}-{Int(role)})"
    stroke-width={line_width}
  >
    for i, mark in marks(@floor, @details) key i { <Coat mark={mark}/> }
  </g>
}

pub view Coat(mark: Mark) {
  if mark.is_filled {
    <path d={mark.path} fill="{mark.ink.color}" fill-opacity={mark.ink.opacity}/>
  } else {
    <path d={mark.path} fill="none" stroke="{mark.ink.color}" stroke-opacity={mark.ink.opacity}/>
  }
}

const swatch = Bounds { low: Vector(-4000.0, -3000.0), high: Vector(4000.0, 3000.0) }

pub view Thumbnail(drawing: Drawing, design: Design) {
  <svg viewBox={svg.view_box(swatch)} aria-hidden="true">
    <Pattern drawing={drawing} design={design} pairs={pairs_over(design.tiling, swatch)}/>
  </svg>
}
