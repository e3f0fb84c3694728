// The plan of a panel: every piece in its place, at real size and with its number.
import ./clearing { least_size, number_box }
import ./cutting { Cutting, in_millimeters, micrometers }
import ./design { Design }
import ./line
import ./motion { Motion }
import ./sheet { Label, Laid, Rule, Sheet, inlaid, number_label }
import ./svg
import ./vector { Bounds, Vector, round_off }

pub const ring_color: Literal = "#d81e3f"

pub fn plan(design: Design, cutting: Cutting) -> Sheet {
  panel = design.panel.value
  size = Vector(F64(panel.width), F64(panel.height))

  // A large plan is seen from farther off, so it has larger words.
  unit = max(1.0, max(size.x, size.y) / 400.0)
  number_size = max(4.0, F64(panel.tile_size) / 8.0)
  margin = max(12.0 * unit, 3.2 * number_size).ceil()
  corner = Vector(max(margin, (90.0 * unit - size.x / 2.0).ceil()), margin + (24.0 * unit).ceil())
  paper = corner + size + Vector(corner.x, margin)

  // A long title gets smaller letters, so that it fits even if they're all wide ones.
  title_size = min(10.0 * unit, (paper.x - 10.0) / F64(design.title().char_count()))
  onto_paper = Motion {
    dx: round_off(corner.x) * micrometers,
    dy: round_off(corner.y) * micrometers,
  }

  laid = cutting.pieces.map(piece => {
    Laid { outline: piece.cutout, motion: onto_paper.shifted(piece.at.x, piece.at.y) }
  })

  (outlines, inlay) = inlaid(design.tiling.floor, cutting, laid)
  var sheet = Sheet {
    size: paper,
    picture: :finished(inlay, line_width: F64(panel.tile_size) / 64.0),
    outlines,
    labels: [
      Label {
        words: design.title(),
        at: Vector(paper.x / 2.0, 16.0 * unit),
        size: title_size,
        is_centered: true,
      },
      Label {
        words: "{panel.in_words()}, {cutting.pieces.size.with_noun("piece", "pieces")}",
        at: Vector(paper.x / 2.0, 25.0 * unit),
        size: min(5.5 * unit, paper.x / 45.0),
        is_centered: true,
        is_italic: true,
      },
    ],
  }

  mark_pieces(edit sheet, cutting, Bounds { low: corner, high: corner + size }, number_size)
  sheet
}

// A number that has no room in its piece, and the point in that piece that it leads to.
data Callout { number: Int, to: Vector }

fn mark_pieces(edit sheet: Sheet, cutting: Cutting, panel: Bounds, number_size: F64) {
  var callouts = List<Callout>()
  for index, piece in cutting.pieces {
    (cutout, number) = (cutting.cutout_of(piece), index + 1)
    corner = panel.low + in_millimeters(piece.at)
    box = Bounds { low: corner, high: corner + in_millimeters(cutout.size) }
    if cutout.is_small() { sheet.rules.push(ring(box, 0.5 * number_size)) }

    // Only a trimmed piece is sure to be near the margin. Whole tiles can be joined far from it.
    is_trimmed = not cutout.is_whole and not box.grown(0.01).corners().all(at => panel.has(at))
    middle = corner + cutout.clearing.middle
    size = min(number_size, 0.85 * cutout.clearing.size_for(number))
    if not is_trimmed or size >= max(least_size, number_size / 3.0) {
      shown = max(size, least_size)
      disc = 1.1 * shown * number_box(number).length()
      sheet.rules.push(Rule { path: svg.dots([middle]), width: disc, color: "#ffffff" })
      sheet.labels.push(number_label(number, middle, shown))
    } else {
      callouts.push(Callout { number, to: middle })
    }
  }

  corners = panel.corners()
  sides = List.filled_by(4, i => [corners[i], corners[(i + 1) % 4]])
  for side in sides {
    nearest = callouts.filter(it => sides.min_by(other => line.distance(other, it.to)) == side)
    call_out(edit sheet, nearest, side[0], side[1], 0.7 * number_size)
  }
}

// A box with round corners, which is a circle round a speck.
fn ring(box: Bounds, room: F64) -> Rule {
  radius = min(3.0 * room, min(box.size().x, box.size().y) / 2.0 + room)
  Rule { path: svg.rounded(box.grown(room), radius), width: room / 5.0, color: ring_color }
}

// Puts numbers in the margin along one side, which runs clockwise, and keeps them off each other.
fn call_out(edit sheet: Sheet, callouts: [Callout], from: Vector, to: Vector, full_size: F64) {
  length = from.distance_to(to)
  along = (to - from) / length
  outward = Vector(along.y, -along.x)
  ordered = callouts.sorted_by(callout => (callout.to - from).dot(along))
  pitch = 0.6 + (ordered.map(callout => number_box(callout.number).x).max() else return)
  size = min(full_size, length / F64(ordered.size) / pitch)
  var passed = 0.0
  for i, callout in ordered {
    latest = length - F64(ordered.size - 1 - i) * pitch * size
    place = min(max((callout.to - from).dot(along), passed), latest)
    passed = place + pitch * size

    end = from + along * place + outward * (1.2 * full_size)
    clear = 0.3 + (number_box(callout.number).dot(outward)).abs() / 2.0
    sheet.rules.push(Rule { path: svg.open_path([end, callout.to], places: 2), width: size / 20.0 })
    sheet.labels.push(number_label(callout.number, end + outward * (clear * size), size))
  }
}
