// Writes a sheet as an SVG file.
import markup

import ./design { Design }
import ./detail { Mark, line_width, marks }
import ./layout { pairs_over }
import ./sheet {
  Face, Figure, Inlay, Label, Laid, Rule, Sheet, Window, cut_color, cut_width, faintness,
  outline_path, typeface,
}
import ./svg
import ./tiling { Role }
import ./vector { Vector }

// The lines to cut are a group of their own, so that they're easy to pick out for a machine.
pub fn write(design: Design, sheet: Sheet) -> Text {
  cuts = paths(sheet, sheet.cuts)
  file: Html = """
    <svg xmlns="http://www.w3.org/2000/svg" xmlns:xlink="http://www.w3.org/1999/xlink"
      width="{sheet.size.x}mm" height="{sheet.size.y}mm" viewBox="0 0 {sheet.size.x} {sheet.size.y}"
      font-family="{typeface}" stroke-linecap="round" stroke-linejoin="round">
    <title>{design.title()}</title>
    <g id="print" fill="{svg.dark}">
    {picture(design, sheet)}
    {sheet.rules.map(rule)}{sheet.labels.map(label)}
    </g>
    <g id="cut" fill="none" stroke="{cut_color}" stroke-width="{cut_width}">{cuts}</g>
    </svg>
    """
  file.xml()
}

fn picture(design: Design, sheet: Sheet) -> Html {
  match sheet.picture {
    :window(window) => pattern(design, window)
    :figures(figures) => "{figures.map(figure => faint_coloring(design, figure))}"
    :finished(inlay, width) => """
      <rect width='100%' height='100%' fill='#ffffff'/>{inlay_print(design, sheet, inlay, 1.0)}
      <g id="outlines" fill="none" stroke="{svg.dark}" stroke-width="{width}">{paths(sheet, inlay.pieces)}</g>
      """
    :faint(inlay) => "{inlay_print(design, sheet, inlay, faintness)}\n"
  }
}

fn pattern(design: Design, window: Window) -> Html {
  (at, size) = (window.frame.low, window.frame.size())
  pairs = pairs_over(design.tiling, window.area)
  """
    <rect width="100%" height="100%" fill="#ffffff"/>
    <defs><g id="pair">{Role.all.map(role => body(design, role))}</g></defs>
    <svg x="{at.x}" y="{at.y}" width="{size.x}" height="{size.y}" viewBox="{svg.view_box(window.area)}">
    {pairs.map(pair => laid(svg.transform(design.tiling.floor, pair)))}
    </svg>
    """
}

// Older drawing programs only know `xlink:href`, and browsers know it too.
fn laid(transform: Str) -> Html {
  """
    <use xlink:href="#pair" transform="{transform}"/>
    """
}

fn body(design: Design, role: Role) -> Html {
  """
    {coloring(design, role)}
    <path d="{svg.outline_path(design.tiling, role)}" fill="none" stroke="{svg.dark}" stroke-width="{svg.outline_width}"/>
    """
}

fn faint_coloring(design: Design, figure: Figure) -> Html {
  """
    <g opacity="{faintness}" transform="translate({figure.origin.x} {figure.origin.y}) scale({figure.scale})">
    {coloring(design, figure.role)}
    </g>
    """
}

fn coloring(design: Design, role: Role) -> Html {
  outline = svg.outline_path(design.tiling, role)
  coats = marks(design.tiling.floor, design.creature(role).details).map(coat)
  """
    <clipPath id="inside-{Int(role)}"><path d="{outline}"/></clipPath>
    <path d="{outline}" fill="{svg.hex(design.creature(role).color.rgb)}"/>
    <g clip-path="url(#inside-{Int(role)})" stroke-width="{line_width}">{coats}</g>
    """
}

fn inlay_print(design: Design, sheet: Sheet, inlay: Inlay, opacity: F64) -> Html {
  faces = inlay.faces.map((number, face) => face_print(design, sheet, number, face))
  """
    <defs>{Role.all.map(role => details(design, role))}{faces}</defs>
    <g opacity="{opacity}">
    {inlay.pieces.map(face_use)}
    </g>
    """
}

fn details(design: Design, role: Role) -> Html {
  coats = marks(design.tiling.floor, design.creature(role).details).map(coat)
  """
    <g id="details-{Int(role)}" stroke-width="{line_width}">{coats}</g>
    """
}

fn face_print(design: Design, sheet: Sheet, number: Int, face: Face) -> Html {
  outline = outline_path(sheet.outlines.get(number) else panic("a face has its outline"))
  body = face.body.map(points => outline_path(points)) else outline
  """
    <clipPath id="inside-cutout-{number}"><path d="{body}"/></clipPath>
    <g id="cutout-{number}">
    <path d="{outline}" fill="{svg.hex(design.creature(face.role).color.rgb)}"/>
    <g clip-path="url(#inside-cutout-{number})"><use xlink:href="#details-{Int(face.role)}" transform="{face.details}"/></g>
    </g>
    """
}

fn face_use(piece: Laid) -> Html {
  """
    <use xlink:href="#cutout-{piece.outline}" transform="{piece.transform()}"/>
    """
}

// Each is written out where it lies, which any cutting machine can read.
fn paths(sheet: Sheet, pieces: [Laid]) -> List<Html> {
  pieces.map(piece => path(sheet.outline_of(piece)))
}

fn coat(mark: Mark) -> Html {
  (color, opacity) = (svg.hex(mark.ink.color), mark.ink.opacity)
  if mark.is_filled {
    """
      <path d="{mark.path}" fill="{color}" fill-opacity="{opacity}"/>
      """
  } else {
    """
      <path d="{mark.path}" fill="none" stroke="{color}" stroke-opacity="{opacity}"/>
      """
  }
}

fn path(outline: [Vector]) -> Html {
  """
    <path d="{outline_path(outline)}"/>
    """
}

fn rule(line: Rule) -> Html {
  """
    <path d="{line.path}" fill="none" stroke="{line.color}" stroke-width="{line.width}"/>
    """
}

fn label(text: Label) -> Html {
  """
    <text x="{text.at.x}" y="{text.at.y}" font-size="{text.size}" text-anchor="{text.anchor()}" font-style="{text.style()}">{text.words}</text>
    """
}
