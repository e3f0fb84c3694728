// Writes a sheet as an SVG file.
import markup

import ./cutting { Cutout }
import ./design { Design }
import ./detail { Mark, line_width, marks }
import ./layout { pairs_over }
import ./sheet {
  Inlay, Label, Laid, Piece, Rule, Sheet, Window, cut_color, cut_width, cutout_path, faintness,
  typeface,
}
import ./svg
import ./tiling { Role }
import ./vector { Vector }

// The lines to cut are a group of their own, so that they're easy to pick out for a machine.
pub fn write(design: Design, sheet: Sheet) -> Text {
  tiles: Html = if sheet.window is some(window) { pattern(design, window) } else { "" }
  inlaid: Html = if sheet.inlay is some(inlay) { inlay_print(design, inlay) } else { "" }
  var cuts = sheet.pieces.map(piece => cut(piece.outline))
  if sheet.inlay is some(inlay) and inlay.look == :for_cutting { cuts.append(outlines(inlay)) }
  file: Html = """
    <svg xmlns="http://www.w3.org/2000/svg" xmlns:xlink="http://www.w3.org/1999/xlink"
      width="{sheet.size.x}mm" height="{sheet.size.y}mm" viewBox="0 0 {sheet.size.x} {sheet.size.y}"
      font-family="{typeface}" stroke-linecap="round" stroke-linejoin="round">
    <title>{design.title()}</title>
    <g id="print" fill="{svg.dark}">
    {tiles}{inlaid}{sheet.pieces.map(piece => faint_coloring(design, piece))}
    {sheet.rules.map(rule)}{sheet.labels.map(label)}
    </g>
    <g id="cut" fill="none" stroke="{cut_color}" stroke-width="{cut_width}">{cuts}</g>
    </svg>
    """
  file.xml()
}

fn pattern(design: Design, window: Window) -> Html {
  (at, size) = (window.frame.low, window.frame.size())
  pairs = pairs_over(design.tiling, window.area)
  """
    <rect width="100%" height="100%" fill="#ffffff"/>
    <defs><g id="pair">{Role.all.map(role => body(design, role))}</g></defs>
    <svg x="{at.x}" y="{at.y}" width="{size.x}" height="{size.y}" viewBox="{svg.view_box(window.area)}">
    {pairs.map(pair => laid(svg.transform(design.tiling.floor, pair)))}
    </svg>
    """
}

// Older drawing programs only know `xlink:href`, and browsers know it too.
fn laid(transform: Str) -> Html {
  """
    <use xlink:href="#pair" transform="{transform}"/>
    """
}

fn body(design: Design, role: Role) -> Html {
  """
    {coloring(design, role)}
    <path d="{svg.outline_path(design.tiling, role)}" fill="none" stroke="{svg.dark}" stroke-width="{svg.outline_width}"/>
    """
}

fn faint_coloring(design: Design, piece: Piece) -> Html {
  """
    <g opacity="{faintness}" transform="translate({piece.origin.x} {piece.origin.y}) scale({piece.scale})">
    {coloring(design, piece.role)}
    </g>
    """
}

fn coloring(design: Design, role: Role) -> Html {
  outline = svg.outline_path(design.tiling, role)
  coats = marks(design.tiling.floor, design.creature(role).details).map(coat)
  """
    <clipPath id="inside-{Int(role)}"><path d="{outline}"/></clipPath>
    <path d="{outline}" fill="{svg.hex(design.creature(role).color.rgb)}"/>
    <g clip-path="url(#inside-{Int(role)})" stroke-width="{line_width}">{coats}</g>
    """
}

fn inlay_print(design: Design, inlay: Inlay) -> Html {
  shapes = inlay.cutouts.map((index, cutout) => cutout_coloring(design, inlay, index, cutout))
  paper: Html = match inlay.look {
    :finished(_) => "<rect width='100%' height='100%' fill='#ffffff'/>"
    :for_cutting => ""
  }

  lines: Html = match inlay.look {
    :finished(width) => """
      <g id="outlines" fill="none" stroke="{svg.dark}" stroke-width="{width}">{outlines(inlay)}</g>
      """
    :for_cutting => ""
  }

  """
    {paper}<defs>{Role.all.map(role => details(design, role))}{shapes}</defs>
    <g opacity="{inlay.opacity()}">
    {inlay.pieces.map(cutout_use)}
    </g>
    {lines}
    """
}

fn details(design: Design, role: Role) -> Html {
  coats = marks(design.tiling.floor, design.creature(role).details).map(coat)
  """
    <g id="details-{Int(role)}" stroke-width="{line_width}">{coats}</g>
    """
}

fn cutout_coloring(design: Design, inlay: Inlay, index: Int, cutout: Cutout) -> Html {
  outline = cutout_path(cutout.outline)
  body = cutout.body.map(points => cutout_path(points)) else outline
  transform = inlay.details_transform(design.tiling.floor, cutout)
  """
    <clipPath id="inside-cutout-{index}"><path d="{body}"/></clipPath>
    <g id="cutout-{index}">
    <path d="{outline}" fill="{svg.hex(design.creature(cutout.role).color.rgb)}"/>
    <g clip-path="url(#inside-cutout-{index})"><use xlink:href="#details-{Int(cutout.role)}" transform="{transform}"/></g>
    </g>
    """
}

fn cutout_use(piece: Laid) -> Html {
  """
    <use xlink:href="#cutout-{piece.cutout}" transform="{piece.transform()}"/>
    """
}

// Each is written out where it lies, which any cutting machine can read.
fn outlines(inlay: Inlay) -> List<Html> { inlay.pieces.map(piece => cut(inlay.outline(piece))) }

fn coat(mark: Mark) -> Html {
  (color, opacity) = (svg.hex(mark.ink.color), mark.ink.opacity)
  if mark.is_filled {
    """
      <path d="{mark.path}" fill="{color}" fill-opacity="{opacity}"/>
      """
  } else {
    """
      <path d="{mark.path}" fill="none" stroke="{color}" stroke-opacity="{opacity}"/>
      """
  }
}

fn cut(outline: [Vector]) -> Html {
  """
    <path d="{svg.closed_path(outline, places: 3)}"/>
    """
}

fn rule(line: Rule) -> Html {
  """
    <path d="{line.path}" fill="none" stroke="{line.color}" stroke-width="{line.width}"/>
    """
}

fn label(text: Label) -> Html {
  """
    <text x="{text.at.x}" y="{text.at.y}" font-size="{text.size}" text-anchor="{text.anchor()}" font-style="{text.style()}">{text.words}</text>
    """
}
