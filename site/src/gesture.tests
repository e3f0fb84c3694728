import test_tabs { BrowserTab, css }

import ./driver { beak, begin, draw, open_squares, path_at, shares }
import ./helpers { are_close, path_points, stroke }

with test_tabs

fn mark_counts(tab: BrowserTab) -> (Int, Int) {
  (tab.count(css(".tiles .details.first path")), tab.count(css(".tiles .details.second path")))
}

test "a line that's drawn in any tile goes to every creature of that kind" {
  tab = open_squares()
  tab.click("Line")
  tab.click("Gold")

  // This tile is the first creature, upside down.
  draw(tab, [(-300, -500), (-1200, -900)])
  expect mark_counts(tab) == (1, 0)
  expect path_at(tab, ".tiles .details.first path") == "M300.0,500.0 1200.0,900.0h0"
  expect tab.attribute(css(".tiles .details.first path"), "stroke") == "#f4b43cff"
  expect tab.count(css(".portrait .details.first path")) == 1
}

test "a detail that runs over an edge is cut off there, and doesn't change the edge" {
  tab = open_squares()
  tab.click("Patch")
  draw(tab, [(2500, 500), (1500, 500), (1500, 1500), (2500, 1500)])
  expect mark_counts(tab) == (0, 1) and shares(tab) == ["50.0%", "50.0%"]
  expect tab.attribute(css(".tiles .details.second"), "clip-path") == "url(#clip-0-0-1)"
  expect path_at(tab, "#clip-0-0-1 path") == path_at(tab, ".tiles .body.second")
}

test "a line that's begun on an outline goes to the creature that it's drawn in" {
  tab = open_squares()
  tab.click("Line")

  // This begins on the dark line between the squares, one pixel to the second one's side of it.
  draw(tab, [(2010, 1000), (1500, 1000), (800, 1200)])
  expect mark_counts(tab) == (1, 0)

  // Five pixels is clear of it, so this one is the second square's, wherever it goes next.
  draw(tab, [(2050, 500), (1500, 500), (800, 700)])
  expect mark_counts(tab) == (1, 1)
}

// Draws the beak, and then a stroke that comes back to its start.
fn mark_counts_after(tool: Str, points: [(Int, Int)]) -> (Int, Int) {
  tab = open_squares()
  draw(tab, beak)
  tab.click(tool)
  draw(tab, points + [points[0]])
  mark_counts(tab)
}

test "a patch that's drawn round a beak from its foot fills the beak" {
  round_beak: List<(Int, Int)> = [(370, -10), (590, -750), (1240, -10), (1200, 0)]
  points = [beak[0]] + each(round_beak, round_beak.reversed())
  expect mark_counts_after("Patch", points) == (1, 0)
}

test "from an outline, a patch goes where most of its area is, and a line where most of it is" {
  set_time_limit(2m)
  spiked: List<(Int, Int)> = [
    (1620, 0), (1620, -1700), (1660, -1700), (1660, 0), (1920, 50), (1920, 600), (1320, 600),
    (1320, 50),
  ]

  expect mark_counts_after("Patch", spiked) == (1, 0)
  expect mark_counts_after("Line", spiked) == (0, 1)
  expect mark_counts_after("Patch", [
    (1420, 0), (1420, -600), (1820, -600), (1820, 150), (1420, 150),
  ]) == (0, 1)
}

test "a patch that's begun inside a creature is that one's, wherever most of it lies" {
  expect mark_counts_after("Patch", [(1620, -150), (1870, 800), (1370, 800)]) == (0, 1)
}

test "a click makes no patch, and leaves nothing to undo" {
  tab = open_squares()
  tab.click("Eye")
  draw(tab, [(500, 500)])
  tab.click("Patch")
  draw(tab, [(1500, 500)])
  expect mark_counts(tab) == (4, 0)
  tab.click("Undo")
  expect mark_counts(tab) == (0, 0)
}

test "an eye is as big as it's dragged" {
  tab = open_squares()
  tab.click("Eye")
  draw(tab, [(500, 500), (900, 500), (500, 700)])
  expect path_at(tab, ".tiles .details.first path:first-child").starts_with("M300.0,500.0a200.0,")
}

test "erasing in any tile takes off just the detail that's on top" {
  tab = open_squares()
  tab.click("Eye")
  draw(tab, [(500, 500)])
  tab.click("Line")
  draw(tab, [(200, 500), (1500, 500)])
  tab.click("Erase")
  draw(tab, [(-500, -1500)])
  expect mark_counts(tab) == (5, 0)
  draw(tab, [(-500, -500)])
  expect mark_counts(tab) == (1, 0)
}

test "a line shows while it's drawn, and Escape takes it away" {
  tab = open_squares()
  tab.click("Line")
  begin(tab, [(300, 500), (1200, 900)])
  expect mark_counts(tab) == (1, 0)
  tab.press("escape")
  tab.pointer_up()
  expect mark_counts(tab) == (0, 0)
}

test "erasing in the second creature leaves the first one's details alone" {
  tab = open_squares()
  tab.click("Line")
  draw(tab, [(300, 500), (1200, 500)])
  draw(tab, [(2300, 900), (3200, 900)])
  tab.click("Erase")
  draw(tab, [(-1200, 900)])
  expect mark_counts(tab) == (1, 0)
}

test "a click that slips still makes an eye of the usual size" {
  tab = open_squares()
  tab.click("Eye")
  draw(tab, [(500, 500), (540, 500)])
  expect path_at(tab, ".tiles .details.first path:first-child").starts_with("M380.0,500.0a120.0,")
}

test "on a flipped floor, a line is mirrored in the rows that face the other way" {
  tab = open_squares()
  tab.click("Flip")
  tab.click("Line")

  // The diamond round (0, 3000) is the first creature, mirrored.
  draw(tab, [(200, 2500), (900, 3100)])
  expect path_at(tab, ".tiles .details.first path") == "M-200.0,-500.0 -900.0,100.0h0"
  tab.click("Erase")
  draw(tab, [(900, 100)])
  expect mark_counts(tab) == (1, 0)
  draw(tab, [(-900, 100)])
  expect mark_counts(tab) == (0, 0)
}

test "on a slanted floor, a line is turned by a third" {
  tab = open_squares()
  tab.click("Third turn")
  tab.click("Line")

  // This is on the second creature that has been turned clockwise about (0, 0), from the x axis.
  draw(tab, [(-500, 866), (-1000, 1732)])
  shown = path_points(path_at(tab, ".tiles .details.second path"))
  expect are_close(shown, stroke([(1000, 0), (2000, 0)]), 2.0)
  tab.click("Erase")
  draw(tab, [(-1500, 0)])
  expect mark_counts(tab) == (0, 1)
  draw(tab, [(-750, -1299)])
  expect mark_counts(tab) == (0, 0)
}
