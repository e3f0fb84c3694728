import random
import ./examples
import ./floor { Floor }
import ./panel { Panel }
import ./pieces { cut_up }
import ./tiling { Role, Tiling }

const a4 = Point(190_000, 277_000)

fn sheets_for(count: Size, width: Int, height: Int) -> Int {
  sheet_count(pack(List.filled(count, Point(width, height)), a4))
}

test "boxes may reach the margins, and be just 3 mm apart" {
  expect sheets_for(0, 1, 1) == 0
  expect sheets_for(4, 93_500, 137_000) == 1
  expect sheets_for(4, 93_501, 137_000) == 2 and sheets_for(4, 93_500, 137_001) == 2
}

test "a box is turned if it has to be, or if that saves a sheet" {
  expect pack([Point(277_000, 190_000)], a4)
    == [Slot { sheet: 0, at: Point(0, 0), is_turned: true }]
  expect sheets_for(7, 60_000, 100_000) == 1
  expect not fits_either_way(Point(190_001, 190_001), a4)
}

test "of the ways that take one sheet, the one that leaves the most of it is chosen" {
  (tall, low) = (Point(90_000, 100_000), Point(90_000, 10_000))
  sizes = [tall, low, tall, low]
  slots = pack(sizes, a4)
  expect every i, slot in slots { slot.end(sizes[i]).y <= 113_000 }
}

// Plain rows: each box goes after the last, or else starts a row, which may start a sheet.
fn plain_rows(sizes: [Point], room: Point) -> Int {
  var sheets = 0, x = 0, top = 0, bottom = 0
  for given in sizes {
    size = if given.x <= room.x and given.y <= room.y { given } else { Point(given.y, given.x) }
    if x + size.x > room.x { (x, top) = (0, bottom + 3000) }
    if sheets == 0 or top + size.y > room.y { (sheets, x, top, bottom) = (sheets + 1, 0, 0, 0) }
    x += size.x + 3000
    bottom = max(bottom, top + size.y)
  }

  sheets
}

test "a panel's pieces take no more sheets than plain rows would, in any likely order" {
  set_time_limit(2m)
  var rng = random.new(each(0..16))
  tilings =
    examples.all.map(design => copy design.tiling) + Floor.all.map(floor => Tiling.plain(floor))
  for _ in 0..1500 {
    tile_size = 20 + rng.below(130)
    panel = Panel {
      width: 50 + rng.below(7 * tile_size),
      height: 50 + rng.below(7 * tile_size),
      tile_size,
      shift_right: rng.below(200),
      shift_down: rng.below(200),
    }

    cutting = cut_up(tilings[rng.below(tilings.size)], panel) else panic("there are only a few")
    room =
      [a4, Point(195_900, 259_400), Point(280_000, 280_000), Point(580_000, 380_000)][rng.below(4)]
    role = Role.all[rng.below(2)]
    sizes = cutting.pieces
      .map(piece => copy cutting.cutout_of(piece))
      .filter(cutout => cutout.role == role and fits_either_way(cutout.size, room))
      .map(cutout => cutout.size)

    used = sheet_count(pack(sizes, room))
    lying = sizes.map(size => Point(max(size.x, size.y), min(size.x, size.y)))
    for posed in [sizes, lying, lying.map(size => Point(size.y, size.x))] {
      expect used <= plain_rows(posed, room)
      expect used <= plain_rows(posed.sorted_by(size => -size.y), room)
    }
  }
}
