// Shows a sheet on the page, as its file will look. Colors and widths are attributes here, and not
// in the style sheet, so that a test can compare them with the file's.
import ./design { Design }
import ./detail { line_width, marks }
import ./layout { pairs_over }
import ./pattern { Coat, Coloring, Pattern }
import ./sheet { Inlay, Sheet, Window, cut_color, cut_width, cutout_path, faintness, typeface }
import ./svg
import ./tiling { Role }

pub view SheetView(design: Design, sheet: Sheet) {
  <svg
    class="sheet"
    viewBox="0 0 {sheet.size.x} {sheet.size.y}"
    role="img"
    aria-label="A preview"
    fill={svg.dark}
    font-family={typeface}
    stroke-linecap="round"
    stroke-linejoin="round"
  >
    if sheet.window is some(window) { <WindowView design={design} window={window}/> }
    if sheet.inlay is some(inlay) { <InlayView design={design} inlay={inlay}/> }
    for piece in sheet.pieces key piece.role {
      <g
        opacity={faintness}
        transform="translate({piece.origin.x} {piece.origin.y}) scale({piece.scale})"
      >
        <Coloring number={2} design={design} role={piece.role}/>
      </g>
    }
    for i, rule in sheet.rules key i {
      <path d={rule.path} fill="none" stroke={rule.color} stroke-width={rule.width}/>
    }
    for i, label in sheet.labels key i {
      <text
        x={label.at.x}
        y={label.at.y}
        font-size={label.size}
        text-anchor={label.anchor()}
        font-style={label.style()}
      >
        {label.words}
      </text>
    }
    <g fill="none" stroke={cut_color} stroke-width={cut_width}>
      for piece in sheet.pieces key piece.role {
        <path class="cut" d={svg.closed_path(piece.outline, places: 3)}/>
      }
      if sheet.inlay is some(inlay) and inlay.look == :for_cutting { <Outlines inlay={inlay}/> }
    </g>
  </svg>
}

view WindowView(design: Design, window: Window) {
  live size = window.frame.size()

  <rect width="100%" height="100%" fill="#ffffff"/>
  <svg
    x={window.frame.low.x}
    y={window.frame.low.y}
    width={@size.x}
    height={@size.y}
    viewBox={svg.view_box(window.area)}
  >
    <Pattern number={3} design={design} pairs={pairs_over(design.tiling, window.area)}/>
  </svg>
}

view InlayView(design: Design, inlay: Inlay) {
  if inlay.look != :for_cutting { <rect width="100%" height="100%" fill="#ffffff"/> }
  <defs>
    for role in Role.all {
      <g id="details-{Int(role)}" stroke-width={line_width}>
        for i, mark in marks(design.tiling.floor, design.creature(role).details) key i {
          <Coat mark={mark}/>
        }
      </g>
    }
    for index, cutout in inlay.cutouts {
      if cutout.body is some(body) {
        <clipPath id="inside-cutout-{index}"><path d={cutout_path(body)}/></clipPath>
        <path id="outline-{index}" d={cutout_path(cutout.outline)}/>
      } else {
        <clipPath id="inside-cutout-{index}">
          <path id="outline-{index}" d={cutout_path(cutout.outline)}/>
        </clipPath>
      }
      <g id="cutout-{index}">
        <use href="#outline-{index}" fill="{design.creature(cutout.role).color.rgb}"/>
        <g clip-path="url(#inside-cutout-{index})">
          <use
            href="#details-{Int(cutout.role)}"
            transform={inlay.details_transform(design.tiling.floor, cutout)}
          />
        </g>
      </g>
    }
  </defs>
  <g opacity={inlay.opacity()}>
    for i, piece in inlay.pieces key i {
      <use href="#cutout-{piece.cutout}" transform={piece.transform()}/>
    }
  </g>
  if inlay.look is :finished(width) {
    <g fill="none" stroke={svg.dark} stroke-width={width}><Outlines inlay={inlay}/></g>
  }
}

// A file spells each one out, which would be slow here for a thousand pieces.
view Outlines(inlay: Inlay) {
  for i, piece in inlay.pieces key i {
    <use class="piece" href="#outline-{piece.cutout}" transform={piece.transform()}/>
  }
}
