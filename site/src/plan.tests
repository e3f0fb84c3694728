import ./examples
import ./helpers { area_of, heron, is_inside, path_points }
import ./panel { Panel }
import ./pieces { cut_up }
import ./printout { Printout }
import ./sheet_file

fn printed(take design: Design, panel: Panel) -> Printout {
  design.panel.value = panel
  cutting = cut_up(design.tiling, panel) else panic("there are too many pieces")
  Printout(sheet_file.write(design, plan(design, cutting)))
}

test "a plan has the panel at real size, with its title and sizes, and nothing to cut" {
  plan = printed(heron(), Panel { width: 400, height: 350, tile_size: 100, shift_down: 10 })
  expect plan.says("Heron & Night") and plan.cuts.is_empty()
  expect plan.says("400 × 350 mm, tile size 100 mm, shifted 0 mm right and 10 mm down, 18 pieces")
  expect Bounds.around(plan.outlines.flat_map(ring => ring)).size() == Vector(400.0, 350.0)
  expect (plan.outlines.sum(ring => area_of(ring)) - 140_000.0).abs() < 0.01
}

test "the small pieces are ringed" {
  plan = printed(heron(), Panel { width: 400, height: 350, tile_size: 100 })
  rings = plan.rules.filter(((_, color)) => color == ring_color)
  tips = plan.outlines.filter(ring => area_of(ring) < 100.0)
  expect rings.size == 4 and tips.size == 4
  for i, (path, _) in rings {
    start = path_points(path.cut('h').0)[0]
    expect Bounds.around(tips[i]).grown(7.0).has(start)
  }
}

const panels: List<Panel> = [
  Panel {},
  Panel { joins_small: true },
  Panel { width: 50, height: 50, tile_size: 300 },
  Panel { width: 1800, height: 51, tile_size: 20, shift_down: 3 },
  Panel { width: 50, height: 3000, tile_size: 300, shift_right: 25 },
  Panel { width: 402, height: 202, tile_size: 20 },
]

test "each piece has its number inside it or at the end of a line, clear of the other numbers" {
  set_time_limit(2m)
  plan = printed(each(examples.all + [heron()]), each(panels))
  numbers = plan.numbers().sorted_by(((number, _)) => number)
  expect numbers.map(it => it.0) == List.filled_by(plan.outlines.size, i => i + 1)

  paper = Bounds { low: Vector(0.0, 0.0), high: plan.size }
  leaders = plan.rules.filter(((_, color)) => color == svg.dark).map(it => path_points(it.0))
  for i, (_, box) in numbers {
    ring = plan.outlines[i]
    expect paper.has(box.low) and paper.has(box.high)
    expect box.corners().all(corner => is_inside(ring, corner)) or leaders.any(leader => {
      box.grown(box.size().y).has(leader[0])
        and (is_inside(ring, leader[1]) or line.distance(ring + [ring[0]], leader[1]) < 0.01)
    })

    for (_, other) in numbers[..i] {
      expect not Bounds { low: other.low - box.size(), high: other.high }.has(box.low)
    }
  }
}

test "a joined piece that's far from the border keeps its number, however little room it has" {
  panel = Panel { width: 200, height: 200, tile_size: 20 }
  var design = heron()
  design.panel.value = panel
  var cutting = cut_up(design.tiling, panel) else panic("there are few pieces")
  cutting.pieces = [cutting.pieces[55]]
  for edit cutout in cutting.cutouts { (cutout.is_whole, cutout.clearing.radius) = (false, 0.5) }
  expect plan(design, cutting).rules.all(rule => rule.color != svg.dark)
  cutting.pieces[0].at.x = 0
  expect plan(design, cutting).rules.any(rule => rule.color == svg.dark)
}
