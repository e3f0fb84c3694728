// A poster of the pattern, with its title underneath.
import markup

import ./design { Design }
import ./layout { pairs_over }
import ./sheet { Paper }
import ./svg
import ./tiling { Role }
import ./vector { Bounds, Vector }

// About how many tiles fit across the poster.
pub type Density = Int where 3 <= it <= 16

const margin = 24.0
const footer = 74.0
const tile_width = 2100.0

pub fn poster(design: Design, paper: Paper, density: Density) -> Text {
  size = paper.poster
  window = size - Vector(2.0 * margin, margin + footer)
  half = window * (F64(density) * tile_width / window.x / 2.0)
  area = Bounds { low: -half, high: half }
  content: Html = """
    <rect width="{size.x}" height="{size.y}" fill="#fbf7ee"/>
    <defs><g id="pair">{Role.all.map(role => body(design, role))}</g></defs>
    <svg x="{margin}" y="{margin}" width="{window.x}" height="{window.y}" viewBox="{svg.view_box(area)}">
    {pairs_over(design.tiling, area.grown(20.0)).map(pair => laid(svg.transform(design.tiling.floor, pair)))}
    </svg>
    <rect x="{margin}" y="{margin}" width="{window.x}" height="{window.y}" fill="none" stroke="#1f2233" stroke-width="0.8"/>
    {caption(design, size)}
    """
  sheet.document(design.title(), size, content)
}

// Older drawing programs only know `xlink:href`, and browsers know it too.
fn laid(transform: Str) -> Html {
  """
    <use xlink:href="#pair" transform="{transform}"/>
    """
}

fn body(design: Design, role: Role) -> Html {
  outline = svg.outline_path(design.tiling, role)
  """
    <path d="{outline}" fill="{svg.hex(design.creature(role).color)}"/>
    {sheet.details(design, role)}
    <path d="{outline}" fill="none" stroke="#1f2233" stroke-width="22"/>
    """
}

fn caption(design: Design, size: Vector) -> Html {
  // A long title gets smaller letters, so that it fits even if they're all wide ones.
  height = min(22.0, (size.x - 2.0 * margin) / F64(design.title().char_count()))
  """
    <g text-anchor="middle" fill="#1f2233">
    <text x="{size.x / 2.0}" y="{size.y - 38.0}" font-size="{height}">{design.title()}</text>
    <text x="{size.x / 2.0}" y="{size.y - 23.0}" font-size="7" font-style="italic">Two creatures, one edge</text>
    </g>
    """
}
