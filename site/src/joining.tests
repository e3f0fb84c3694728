import random

import ./cells { drawn }
import ./helpers { area_of }

fn letter(piece: Int) -> u8 { u8(97 + piece) }

fn letters(rows: [Text]) -> List<u8> { Set.of(rows.join("").bytes).keys().sorted() }

fn cell_count(rows: [Text], piece: u8) -> Int { rows.join("").bytes.count(it => it == piece) }

fn relettered(rows: [Text], hosts: [Size]) -> List<Text> {
  rows.map(row => row.bytes.map(it => letter(hosts[it - 97])).utf8_lossy())
}

// The same cells, each with its host's letter. A piece is small if it has under `least` cells.
fn joined(rows: [Text], least: Int) -> List<Text> {
  mosaic = drawn(rows)
  areas = letters(rows).map(it => 100.0 * F64(cell_count(rows, it)) / F64(least))
  joining = choose_hosts(mosaic, areas)
  after = relettered(rows, joining.hosts)
  for host in joining.hosts {
    expect area_of(mosaic.outline(joining.rings[host])) == F64(cell_count(after, letter(host)))
  }

  after
}

test "lengths within 0.01 mm of the greatest are a tie, which goes to the lowest number" {
  lengths = [(5, 8_000_000), (3, 7_990_000), (1, 7_989_999), (4, 8_000_000)]
  expect favorite(lengths.map(((piece, length)) => Neighbor { piece, length })) == 3
}

test "a small piece joins the neighbor that shares the most, over all its stretches" {
  expect joined(["aaabb", "aacbb", "aabbb"], 2) == ["aaabb", "aaabb", "aabbb"]
  expect joined(["aabbb", "aacbb", "aabbb"], 2) == ["aabbb", "aabbb", "aabbb"]
}

test "a small piece goes wherever its small neighbor goes, though together they aren't small" {
  expect joined(["abbd", "cddd", "ccdd"], 3) == ["dddd", "cddd", "ccdd"]
}

test "of two that choose each other the larger stays, or else the first" {
  expect joined(["abcc", "abcc"], 4) == ["aacc", "aacc"]
  expect joined(["abbccc", "abbccc"], 5) == ["bbbccc", "bbbccc"]
}

test "two that choose each other and are still small join a neighbor together" {
  expect joined(["abccc", "abccc"], 5) == ["ccccc", "ccccc"]
}

test "a join that would shut in another piece gives way to the next best" {
  expect joined(["aaaa", "abbc", "abba", "aaaa"], 2) == ["aaaa", "abbb", "abba", "aaaa"]
}

test "it doesn't give way if what it would shut in joins too" {
  expect joined(["aaaa", "abbc", "abba", "aaaa"], 5) == ["aaaa", "aaaa", "aaaa", "aaaa"]
}

fn cells_of(rows: [Text], piece: u8) -> List<(Int, Int)> {
  var cells = List<(Int, Int)>()
  for y, row in rows {
    for x, it in row.bytes {
      if it == piece { cells.push((x, y)) }
    }
  }

  cells
}

// By Euler's formula, for cells that are all in one part.
fn has_no_hole(cells: [(Int, Int)]) -> Bool {
  corners = cells.flat_map(((x, y)) => [(x, y), (x + 1, y), (x, y + 1), (x + 1, y + 1)])
  sides = cells.flat_map(((x, y)) => [(x, y, 0), (x, y, 1), (x, y + 1, 0), (x + 1, y, 1)])
  Set.of(corners).size - Set.of(sides).size + cells.size == 1
}

fn shared(rows: [Text], one: u8, other: u8) -> Int {
  others = cells_of(rows, other)
  cells_of(rows, one).sum(((x, y)) => others.count(((u, v)) => (x - u).abs() + (y - v).abs() == 1))
}

// In the second, a ring is nearly closed, which would seldom happen by chance.
const starts: List<List<Text>> = [
  ["abcde", "fghij", "klmno", "pqrst", "uvwxy"],
  ["aaaaa", "aghia", "almno", "aqrsa", "aaaaa"],
]

// It merges neighbors at random.
fn scattered(edit rng: random.Rng) -> List<Text> {
  var rows = copy starts[rng.below(2)]
  for _ in 0..10 + rng.below(25) {
    (along, over) = (rng.below(4), rng.below(5))
    (one, other) = if rng.below(2) == 0 {
      (rows[over][along], rows[over][along + 1])
    } else {
      (rows[along][over], rows[along + 1][over])
    }

    merged = rows.map(row => row.replace("{Char(one)}", "{Char(other)}"))
    if has_no_hole(cells_of(merged, other)) { rows = merged }
  }

  used = letters(rows)
  relettered(rows, List.filled_by(25, i => used.find(letter(i)) else 0))
}

// The plain rule: a small piece goes with the neighbor that shares the most outline with it, or of
// equals the lowest number, and so on if that's small too. It's none if that leads round in a
// circle.
fn by_longest_border(rows: [Text], least: Int) -> List<Text>? {
  all = letters(rows)
  var hosts = List<Size>()
  for piece in all {
    var host = piece, steps = 0
    while cell_count(rows, host) < least {
      host = try all.filter(it => it != host).min_by(it => (-shared(rows, host, it), it))
      steps += 1
      if steps > all.size { return none }
    }

    hosts.push(host - 97)
  }

  relettered(rows, hosts)
}

test "no small piece or hole is left, and the longest shared border decides wherever it can" {
  set_time_limit(2m)
  var rng = random.new(each(0..3)), plain = 0, circles = 0, holes = 0
  for _ in 0..200 {
    (rows, least) = (scattered(edit rng), 2 + rng.below(5))
    after = joined(rows, least)
    for it in letters(after) {
      expect cell_count(after, it) >= least and has_no_hole(cells_of(after, it))
    }

    expect letters(rows).all(it => cell_count(rows, it) < least or letters(after).has(it))
    expected = by_longest_border(rows, least) else {
      circles += 1
      continue
    }

    if letters(expected).all(it => has_no_hole(cells_of(expected, it))) {
      expect after == expected
      plain += 1
    } else {
      holes += 1
    }
  }

  expect plain > 50 and circles > 20 and holes > 5
}
