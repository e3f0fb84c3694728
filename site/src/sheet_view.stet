// Shows a sheet on the page, as its file will look. Colors and widths are attributes here, and not
// in the style sheet, so that a test can compare them with the file's.
import ./design { Design }
import ./detail { line_width, marks }
import ./layout { pairs_over }
import ./pattern { Coat, Coloring, Drawing, Pattern }
import ./sheet {
  Inlay, Laid, Picture, Sheet, Window, cut_color, cut_width, faintness, outline_path, typeface,
}
import ./svg
import ./tiling { Role }

pub view SheetView(design: Design, sheet: Sheet) {
  <svg
    class="sheet"
    viewBox="0 0 {sheet.size.x} {sheet.size.y}"
    role="img"
    aria-label="A preview"
    fill={svg.dark}
    font-family={typeface}
    stroke-linecap="round"
    stroke-linejoin="round"
  >
    // An outline can be long, so this one copy serves to fill it, to clip to it and to draw it.
    <defs>
      for number, outline in sheet.outlines {
        <clipPath id="inside-outline-{number}">
          <path id="outline-{number}" d={outline_path(outline)}/>
        </clipPath>
      }
    </defs>
    <PictureView design={design} picture={sheet.picture}/>
    for i, rule in sheet.rules key i {
      <path d={rule.path} fill="none" stroke={rule.color} stroke-width={rule.width}/>
    }
    for i, label in sheet.labels key i {
      <text
        x={label.at.x}
        y={label.at.y}
        font-size={label.size}
        text-anchor={label.anchor()}
        font-style={label.style()}
      >
        {label.words}
      </text>
    }
    <Outlines pieces={sheet.cuts} color={cut_color} width={cut_width}/>
  </svg>
}

view PictureView(design: Design, picture: Picture) {
  match picture {
    :window(window) => {
      <White/>
      <WindowView design={design} window={window}/>
    }
    :figures(figures) => for figure in figures key figure.role {
      <g
        opacity={faintness}
        transform="translate({figure.origin.x} {figure.origin.y}) scale({figure.scale})"
      >
        <Coloring drawing={Drawing(:templates)} design={design} role={figure.role}/>
      </g>
    }
    :finished(inlay, width) => {
      <White/>
      <InlayView design={design} inlay={inlay} opacity={1.0}/>
      <Outlines pieces={inlay.pieces} color={svg.dark} width={width}/>
    }
    :faint(inlay) => <InlayView design={design} inlay={inlay} opacity={faintness}/>
  }
}

view White() { <rect width="100%" height="100%" fill="#ffffff"/> }

view WindowView(design: Design, window: Window) {
  live size = window.frame.size()

  <svg
    x={window.frame.low.x}
    y={window.frame.low.y}
    width={@size.x}
    height={@size.y}
    viewBox={svg.view_box(window.area)}
  >
    <Pattern
      drawing={Drawing(:poster)}
      design={design}
      pairs={pairs_over(design.tiling, window.area)}
    />
  </svg>
}

view InlayView(design: Design, inlay: Inlay, opacity: F64) {
  <defs>
    for role in Role.all {
      <g id="details-{Int(role)}" stroke-width={line_width}>
        for i, mark in marks(design.tiling.floor, design.creature(role).details) key i {
          <Coat mark={mark}/>
        }
      </g>
    }
    for number, face in inlay.faces {
      if face.body is some(body) {
        <clipPath id="inside-body-{number}"><path d={outline_path(body)}/></clipPath>
      }
      limit: Literal = if face.body is none { "outline" } else { "body" }
      <g id="face-{number}">
        <use href="#outline-{number}" fill="{design.creature(face.role).color.rgb}"/>
        <g clip-path="url(#inside-{limit}-{number})">
          <use href="#details-{Int(face.role)}" transform={face.details}/>
        </g>
      </g>
    }
  </defs>
  <g opacity={opacity}>
    for i, piece in inlay.pieces key i {
      <use href="#face-{piece.outline}" transform={piece.transform()}/>
    }
  </g>
}

// A file spells each one out, which would be slow here for a thousand pieces.
view Outlines(pieces: [Laid], color: Literal, width: F64) {
  <g fill="none" stroke={color} stroke-width={width}>
    for i, piece in pieces key i {
      <use class="piece" href="#outline-{piece.outline}" transform={piece.transform()}/>
    }
  </g>
}
