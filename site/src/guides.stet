// What's drawn over the pattern to help a person along. None of it is part of the design.
import ./camera
import ./edge { points }
import ./hand
import ./layout { pairs_over, placed, tile_at, unplaced }
import ./line
import ./motion { Motion }
import ./pattern { Repeated }
import ./report { Report }
import ./seam { Collision, seams_near }
import ./splice { Fit, try_fit }
import ./svg
import ./tiling { Tiling }
import ./vector { Vector }

live tiling = hand.shown.tiling
live stroke: List<Vector> = if hand.gesture is some(:redrawing(stroke)) { stroke } else { [] }
live pins = placed(@tiling.floor, Motion {}, @tiling.floor.scheme().corners)

// How the stroke would go in if it were let go now.
live fitting: Fit? = try_fit(@tiling, @stroke, camera.reach)

// The edge that's being worked on, or else the one under the pointer.
live lit_edge: Size? = match hand.gesture {
  some(:pulling(grip, _, _)) => grip.seam.edge
  else => @fitting?.seam.edge else edge_near(@stroke.first() else hand.position)
}

fn edge_near(position: Vector?) -> Size? {
  if not hand.tool.reshapes { return none }
  seams_near(@tiling, try position, camera.reach).first()?.edge
}

pub view Guides(pairs: [Motion]) {
  if hand.report is some(:traded(_, _, before)) { <Exchange before={before} pairs={pairs}/> }
  <Repeated id="guides" floor={@tiling.floor} pairs={pairs}>
    if @lit_edge is some(edge) {
      <path
        class="lit"
        d={svg.open_path(placed(@tiling.floor, Motion {}, points(@tiling.edges[edge])))}
      />
    }
    if not @stroke.is_empty() {
      <Cased class="echo" path={svg.open_path(echo())}/>
    }
    if hand.tool.reshapes { <Cased class="pins" path={svg.dots(@pins)}/> }
  </Repeated>
  if not @stroke.is_empty() { <Cased class="stroke" path={svg.open_path(@stroke)}/> }
  if @fitting is some(fitting) {
    <Cased class="joins" path={svg.dots([fitting.start.at, fitting.end.at])}/>
  }
  if hand.forecast is some(:collided(collision)) { <Rings places={collision.places}/> }
  if hand.report is some(:missed(_, missed)) {
    <Cased class="missed" path={svg.open_path(missed)}/>
  }
  if hand.report is some(:collided(collision)) { <Crash collision={collision}/> }
}

// The stroke as it would be on the original pair, from where it's repeated across the page.
fn echo() -> List<Vector> {
  pair = tile_at(@tiling, @stroke[0]).pair
  placed(@tiling.floor, Motion {}, unplaced(@tiling.floor, pair, @stroke))
}

// Lights up the ground that has just changed hands, which is inside one outline and not the other.
view Exchange(before: Tiling, pairs: [Motion]) {
  // A tile that has lost a limb may no longer reach into view.
  live either = Set.of(pairs + pairs_over(before, camera.visible)).keys()

  <g class="exchange">
    <Repeated id="exchange" floor={@tiling.floor} pairs={@either}>
      <path
        fill-rule="evenodd"
        d={svg.outline_path(before, :first) + svg.outline_path(@tiling, :first)}
      />
    </Repeated>
  </g>
}

view Crash(collision: Collision) {
  <g class="collision">
    <rect
      class="veil"
      x={camera.visible.low.x}
      y={camera.visible.low.y}
      width="100%"
      height="100%"
    />
    <path class="refused" d={svg.closed_path(collision.outline)}/>
    <Rings places={collision.places}/>
  </g>
}

view Rings(places: [Vector]) {
  live radius = camera.reach * 0.75

  for i, place in line.thinned(places, @radius) key i {
    <circle class="ring" cx={place.x} cy={place.y} r={@radius}/>
  }
}

// A line with a rim, so that it shows against a creature of any color.
view Cased(path: Str, ...g) {<g ...><path class="rim" d={path}/><path class="core" d={path}/></g>}
