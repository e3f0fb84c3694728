// Packs boxes onto as few sheets as it can find a way to. Lengths are in micrometers, and `room` is
// the size of a sheet without its margins.
import ./geometry { Point }

pub const gap = 3000

// `at` is the box's top left corner in the room, after any quarter turn.
pub data Slot { sheet: Size, at: Point, is_turned: Bool }

pub fn turned(size: Point, is_turned: Bool = true) -> Point {
  if is_turned { Point(size.y, size.x) } else { size }
}

fn fits(size: Point, room: Point) -> Bool { size.x <= room.x and size.y <= room.y }

pub fn fits_either_way(size: Point, room: Point) -> Bool {
  fits(size, room) or fits(turned(size), room)
}

pub fn Slot.end(self, size: Point) -> Point {
  Point(@at.x + turned(size, @is_turned).x, @at.y + turned(size, @is_turned).y)
}

fn Slot.is_within(self, size: Point, room: Point) -> Bool {
  @at.x >= 0 and @at.y >= 0 and fits(@end(size), room)
}

fn Slot.is_before(self, size: Point, other: Slot) -> Bool {
  @end(size).x + gap <= other.at.x or @end(size).y + gap <= other.at.y
}

// Whether each box has one slot, which is inside the room and clear of the others on its sheet.
pub fn is_packing(slots: [Slot], sizes: [Point], room: Point) -> Bool {
  slots.size == sizes.size and every i, slot in slots {
    slot.is_within(sizes[i], room) and every j, other in slots[..i] {
      slot.sheet != other.sheet
        or slot.is_before(sizes[i], other)
        or other.is_before(sizes[j], slot)
    }
  }
}

pub fn sheet_count(slots: [Slot]) -> Int { slots.map(slot => slot.sheet + 1).max() else 0 }

// How a box is first tried in a row.
type Posture = as_given | lying | standing

// No one way to make rows is always the best, so this tries several.
pub fn pack(sizes: [Point], room: Point) -> List<Slot> {
  require sizes.all(size => fits_either_way(size, room))
  claim is_packing(result, sizes, room)

  var tries = List<List<Slot>>()
  for posture in Posture.all {
    tries.append(in_rows(sizes, room, posture))
    for columns in in_rows(sizes.map(size => turned(size)), turned(room), posture) {
      tries.push(columns.map(slot => Slot { ..slot, at: turned(slot.at) }))
    }
  }

  best = tries.min_by(slots => reach(slots, sizes)) else panic("there have been tries")
  if not is_packing(best, sizes, room) { panic("rows keep their boxes apart") }
  best
}

// The last sheet that's used, and how far down it.
fn reach(slots: [Slot], sizes: [Point]) -> (Size, Int) {
  List.filled_by(slots.size, i => (slots[i].sheet, slots[i].end(sizes[i]).y)).max() else (0, 0)
}

fn in_rows(sizes: [Point], room: Point, posture: Posture) -> List<List<Slot>> {
  turns = sizes.map(size => {
    wanted = match posture {
      :as_given => false
      :lying => size.y > size.x
      :standing => size.x > size.y
    }

    if fits(turned(size, wanted), room) { wanted } else { not wanted }
  })

  boxes = List.filled_by(sizes.size, i => turned(sizes[i], turns[i]))
  given = List.filled_by(sizes.size, i => i)
  var tries = [in_order(sizes, room, turns)].list()
  for order in [
    given.sorted_by(i => -boxes[i].y),
    given.sorted_by(i => (-boxes[i].y, -boxes[i].x)),
  ] {
    for may_turn in [false, true] { tries.push(first_fit(sizes, room, turns, order, may_turn)) }
  }

  tries
}

// This is seldom the best, but the boxes can happen to come in a good order.
fn in_order(sizes: [Point], room: Point, turns: [Bool]) -> List<Slot> {
  var slots = List<Slot>(), sheet = 0, next = Point(0, 0), bottom = 0
  for i, size in sizes {
    box = turned(size, turns[i])
    if next.x + box.x > room.x { next = Point(0, bottom + gap) }
    if next.y + box.y > room.y { (sheet, next, bottom) = (sheet + 1, Point(0, 0), 0) }
    slots.push(Slot { sheet, at: next, is_turned: turns[i] })
    next.x += box.x + gap
    bottom = max(bottom, next.y + box.y)
  }

  slots
}

// `next` is where the row's next box would go.
data Row { sheet: Size, next: Point, height: Int }

// `tops` has where each sheet's next row would go.
data Rows { room: Point, rows: List<Row> = [], tops: List<Int> = [] }

// `order` has the tallest first. With `may_turn`, a box goes the other way if that saves starting a
// row or a sheet.
fn first_fit(
  sizes: [Point],
  room: Point,
  turns: [Bool],
  order: [Int],
  may_turn: Bool,
) -> List<Slot> {
  var rows = Rows { room }, slots: List<Slot?> = List.filled(sizes.size, none)
  for i in order {
    slots[i] = rows.add(sizes[i], if may_turn { [turns[i], not turns[i]] } else { [turns[i]] })
  }

  slots.map(slot => slot else panic("every box has had its turn"))
}

fn Rows.add(edit self, size: Point, turns: List<Bool>) -> Slot {
  (index, is_turned) = @row_for(size, turns)
  edit row = @rows[index]
  slot = Slot { sheet: row.sheet, at: row.next, is_turned }
  row.next.x = slot.end(size).x + gap
  slot
}

// The first row that has room, or else a new one on the first sheet that has.
fn Rows.row_for(edit self, size: Point, turns: [Bool]) -> (Size, Bool) {
  for is_turned in turns {
    box = turned(size, is_turned)
    found = @rows.find_where(row => row.next.x + box.x <= @room.x and box.y <= row.height)
    if found is some(index) { return (index, is_turned) }
  }

  for is_turned in turns {
    box = turned(size, is_turned)
    found = @tops.find_where(top => box.x <= @room.x and top + box.y <= @room.y)
    if found is some(sheet) { return (@start_row(sheet, box.y), is_turned) }
  }

  @tops.push(0)
  (@start_row(@tops.size - 1, turned(size, turns[0]).y), turns[0])
}

fn Rows.start_row(edit self, sheet: Size, height: Int) -> Size {
  @rows.push(Row { sheet, next: Point(0, @tops[sheet]), height })
  @tops[sheet] += height + gap
  @rows.size - 1
}
