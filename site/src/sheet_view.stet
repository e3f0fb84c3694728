// Shows a sheet on the page, as its file will look.
import ./design { Design }
import ./layout { pairs_over }
import ./pattern { Coloring, Pattern }
import ./sheet { Sheet, Window, cut_width, faintness }
import ./svg

pub view SheetView(design: Design, sheet: Sheet) {
  <svg class="sheet" viewBox="0 0 {sheet.size.x} {sheet.size.y}" role="img" aria-label="A preview">
    if sheet.window is some(window) { <WindowView design={design} window={window}/> }
    for piece in sheet.pieces key piece.role {
      <g
        opacity={faintness}
        transform="translate({piece.origin.x} {piece.origin.y}) scale({piece.scale})"
      >
        <Coloring number={2} design={design} role={piece.role}/>
      </g>
      <path class="cut" d={svg.closed_path(piece.outline, places: 3)} stroke-width={cut_width}/>
    }
    for i, rule in sheet.rules key i {
      <path class="rule" d={rule.path} stroke-width={rule.width}/>
    }
    for i, label in sheet.labels key i {
      <text
        x={label.at.x}
        y={label.at.y}
        font-size={label.size}
        text-anchor={label.anchor()}
        font-style={label.style()}
      >
        {label.words}
      </text>
    }
  </svg>
}

view WindowView(design: Design, window: Window) {
  live size = window.frame.size()

  <svg
    x={window.frame.low.x}
    y={window.frame.low.y}
    width={@size.x}
    height={@size.y}
    viewBox={svg.view_box(window.area)}
  >
    <Pattern number={3} design={design} pairs={pairs_over(design.tiling, window.area)}/>
  </svg>
}
