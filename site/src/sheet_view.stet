// Shows a sheet on the page, as its file will look. Colors and widths are attributes here, and not
// in the style sheet, so that a test can compare them with the file's.
import ./design { Design }
import ./layout { pairs_over }
import ./pattern { Coloring, Pattern }
import ./sheet { Sheet, Window, cut_color, cut_width, faintness, typeface }
import ./svg

pub view SheetView(design: Design, sheet: Sheet) {
  <svg
    class="sheet"
    viewBox="0 0 {sheet.size.x} {sheet.size.y}"
    role="img"
    aria-label="A preview"
    fill={svg.dark}
    font-family={typeface}
    stroke-linecap="round"
    stroke-linejoin="round"
  >
    if sheet.window is some(window) { <WindowView design={design} window={window}/> }
    for piece in sheet.pieces key piece.role {
      <g
        opacity={faintness}
        transform="translate({piece.origin.x} {piece.origin.y}) scale({piece.scale})"
      >
        <Coloring number={2} design={design} role={piece.role}/>
      </g>
    }
    for i, rule in sheet.rules key i {
      <path d={rule.path} fill="none" stroke={svg.dark} stroke-width={rule.width}/>
    }
    for i, label in sheet.labels key i {
      <text
        x={label.at.x}
        y={label.at.y}
        font-size={label.size}
        text-anchor={label.anchor()}
        font-style={label.style()}
      >
        {label.words}
      </text>
    }
    <g fill="none" stroke={cut_color} stroke-width={cut_width}>
      for piece in sheet.pieces key piece.role {
        <path class="cut" d={svg.closed_path(piece.outline, places: 3)}/>
      }
    </g>
  </svg>
}

view WindowView(design: Design, window: Window) {
  live size = window.frame.size()

  <rect width="100%" height="100%" fill="#ffffff"/>
  <svg
    x={window.frame.low.x}
    y={window.frame.low.y}
    width={@size.x}
    height={@size.y}
    viewBox={svg.view_box(window.area)}
  >
    <Pattern number={3} design={design} pairs={pairs_over(design.tiling, window.area)}/>
  </svg>
}
