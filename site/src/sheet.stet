// What the poster and the templates have in common. Both are SVG files, measured in millimeters.
import markup

import ./design { Design }
import ./detail { Mark, line_width, marks }
import ./svg
import ./tiling { Role }
import ./vector { Vector }

pub table Paper | label: Str | poster: Vector | page: Vector {
  iso | "A2 poster, A4 templates" | Vector(420.0, 594.0) | Vector(210.0, 297.0)
  us | "18 × 24 in poster, Letter templates" | Vector(457.2, 609.6) | Vector(215.9, 279.4)
}

pub fn document(title: Str, size: Vector, content: Html) -> Text {
  file: Html = """
    <svg xmlns="http://www.w3.org/2000/svg" xmlns:xlink="http://www.w3.org/1999/xlink"
      width="{size.x}mm" height="{size.y}mm" viewBox="0 0 {size.x} {size.y}"
      font-family="Palatino, Georgia, serif" stroke-linecap="round" stroke-linejoin="round">
    <title>{title}</title>
    {content}
    </svg>
    """
  file.xml()
}

// A creature's details, cut off at its outline.
pub fn details(design: Design, role: Role) -> Html {
  coats = marks(design.tiling.floor, design.creature(role).details).map(coat)
  """
    <clipPath id="inside-{Int(role)}"><path d="{svg.outline_path(design.tiling, role)}"/></clipPath>
    <g clip-path="url(#inside-{Int(role)})" stroke-width="{line_width}">{coats}</g>
    """
}

fn coat(mark: Mark) -> Html {
  (color, opacity) = (svg.hex(mark.ink.color), mark.ink.opacity)
  if mark.is_filled {
    """
      <path d="{mark.path}" fill="{color}" fill-opacity="{opacity}"/>
      """
  } else {
    """
      <path d="{mark.path}" fill="none" stroke="{color}" stroke-opacity="{opacity}"/>
      """
  }
}
