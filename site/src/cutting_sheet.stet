// One of the sheets that a panel's pieces are cut from.
import ./clearing { least_size, number_box }
import ./cutting { Cutout, Cutting, in_millimeters, micrometers }
import ./design { Design }
import ./geometry { Point }
import ./line
import ./packing { Slot, turned }
import ./sheet { Label, Laid, Sheet, inlaid, number_label, ruler, ruler_length }
import ./stock { Heading, Nesting, has_room_for, motion_to, roomy_box }
import ./vector { Bounds, Vector }

// The pieces may take all the rest, so the words and the ruler keep to the margins.
const margin = F64(stock.margin) / F64(micrometers)
const baseline = 8.3

pub fn cutting_sheet(design: Design, cutting: Cutting, nesting: Nesting, index: Size) -> Sheet {
  (size, heading) = (in_millimeters(nesting.stock.size), nesting.headings[index])
  ruler_start = Vector(size.x - margin - ruler_length, baseline)
  var laid = List<Laid>()
  var labels: List<Label> = [
    Label { words: sheet_title(design, heading), at: Vector(margin, baseline), size: 3.6 },
    Label {
      words: "{ruler_length} mm",
      at: ruler_start + Vector(ruler_length / 2.0, -0.8),
      size: 2.8,
      is_centered: true,
    },
    Label {
      words: design.panel.value.in_words(),
      at: Vector(margin, size.y - 5.0),
      size: 2.6,
      is_italic: true,
    },
  ]

  for piece in nesting.pieces_on(index) {
    (cutout, slot) = (cutting.cutout(piece), nesting.slots[piece])
    laid.push(Laid { outline: cutting.pieces[piece].cutout, motion: motion_to(slot, cutout.size) })
    labels.push(
      if has_room_for(cutout, piece + 1) {
        number_inside(cutout, slot, piece + 1)
      } else {
        number_beside(cutout, slot, piece + 1, heading.is_roomy)
      }
    )
  }

  (outlines, inlay) = inlaid(design.tiling.floor, cutting, laid)
  Sheet {
    size,
    picture: :faint(inlay),
    outlines,
    cuts: laid,
    rules: [ruler(ruler_start, places: 1)],
    labels,
  }
}

pub fn sheet_title(design: Design, heading: Heading) -> Text {
  "{design.distinct_name(heading.role)}, sheet {heading.number} of {heading.count}"
}

fn number_inside(cutout: Cutout, slot: Slot, number: Int) -> Label {
  origin = in_millimeters(motion_to(slot, cutout.size).move(Point(0, 0)))
  middle = cutout.clearing.middle
  at = origin + if slot.is_turned { Vector(-middle.y, middle.x) } else { middle }
  number_label(number, at, min(6.0, cutout.clearing.size_for(number)))
}

// It hangs from the piece's lowest point, and so is nearer to that piece than to any other.
fn number_beside(cutout: Cutout, slot: Slot, number: Int, is_roomy: Bool) -> Label {
  motion = motion_to(slot, cutout.size)
  outline = cutout.outline.map(point => in_millimeters(motion.move(point)))
  bounds = Bounds.around(outline)
  lowest = line.nearest(outline + [outline[0]], bounds.middle() + Vector(0.0, 100_000.0)).at

  // It may take a little of the gap on each side.
  box = turned(if is_roomy { roomy_box(cutout, number) } else { cutout.size }, slot.is_turned)
  (left, right) = (bounds.low.x - 1.2, bounds.low.x + in_millimeters(box).x + 1.2)
  size = min(if is_roomy { 3.0 } else { least_size }, (right - left) / number_box(number).x)
  half = number_box(number) * size / 2.0
  x = min(max(lowest.x, left + half.x), right - half.x)
  number_label(number, Vector(x, bounds.high.y + 1.4 * half.y), size)
}
