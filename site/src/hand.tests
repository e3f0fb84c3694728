import test_tabs { css }

import ./driver {
  beak, begin, caption, draw, has_pair, move_through, open_squares, path_at, shares,
}

with test_tabs

test "a beak on one creature is a notch in the other, all over the page" {
  tab = open_squares()
  expect shares(tab) == ["50.0%", "50.0%"]
  draw(tab, beak)

  expect path_at(tab, ".tiles .body.first")
    == "M0.0,0.0 400.0,0.0 600.0,-700.0 1200.0,0.0 2000.0,0.0 2000.0,2000.0 0.0,2000.0Z"
  expect path_at(tab, ".tiles .body.second")
    == "M2000.0,0.0 2800.0,0.0 3400.0,700.0 3600.0,0.0 4000.0,0.0 4000.0,2000.0 2000.0,2000.0Z"

  expect has_pair(tab, 0, 0) and has_pair(tab, -4000, 0) and has_pair(tab, 0, 0, is_turned: true)
  expect has_pair(tab, -4000, -4000) and has_pair(tab, 8000, 4000, is_turned: true)

  // The beak is 800 by 700, which is 280,000 of the pair's 8,000,000.
  expect shares(tab) == ["53.5%", "46.5%"]
  expect caption(tab) == "Day gained 3.5% of the page, and Night gave up exactly that."
}

test "a stroke inward gives area to the partner" {
  tab = open_squares()
  draw(tab, [(400, 0), (600, 500), (1200, 0)])
  expect shares(tab) == ["47.5%", "52.5%"]
  expect tab.attribute(css(".bar i:first-child"), "style")?.contains("flex-grow: 475") == true
  expect caption(tab) == "Night gained 2.5% of the page, and Day gave up exactly that."
}

test "a stroke that gives as much as it takes is said to leave the areas as they were" {
  tab = open_squares()
  draw(tab, [(400, 0), (700, -400), (1300, 400), (1600, 0)])
  expect shares(tab) == ["50.0%", "50.0%"]
  expect caption(tab) == "The edge has changed, and each creature has about the area that it had."
}

test "the ground that changed hands is lit, until the next thing is done" {
  tab = open_squares()
  before = path_at(tab, ".tiles .body.first")
  draw(tab, beak)
  expect path_at(tab, "#exchange path") == before + path_at(tab, ".tiles .body.first")
  tab.click("Undo")
  expect tab.count(css(".exchange")) == 0
}

test "the tied edges light up, and the page says when a stroke is ready to let go" {
  tab = open_squares()
  move_through(tab, [(1000, 1000)])
  expect tab.count(css("#guides .lit")) == 0
  begin(tab, beak[..2])
  expect path_at(tab, "#guides .lit") == "M0.0,0.0 2000.0,0.0"
  expect tab.count(css(".joins")) == 0
  move_through(tab, beak[2..])
  expect path_at(tab, ".joins .core") == "M400.0,0.0h0M1200.0,0.0h0"
  expect caption(tab) == "Let go to splice it in."
}

test "a stroke that crosses an outline is refused, with the crossing ringed" {
  tab = open_squares()
  before = path_at(tab, ".tiles .body.first")
  draw(tab, [(400, 0), (1400, -1000), (600, -1000), (1600, 0)])
  expect caption(tab) == "Refused: Day’s outline would cross itself where it’s ringed."
  expect tab.attribute(css(".collision circle"), "cx") == "1000"
  expect tab.attribute(css(".collision circle"), "cy") == "-600"
  expect path_at(tab, ".tiles .body.first") == before

  draw(tab, [(500, 0), (500, -2400), (900, -2400), (900, 0)])
  expect caption(tab) == "Refused: Night’s outline would cross itself where it’s ringed."
  expect tab.count(css(".collision circle")) == 2

  draw(tab, beak)
  expect tab.count(css(".collision")) == 0 and shares(tab) == ["53.5%", "46.5%"]
}

test "a stroke that would turn a creature inside out is refused, with nothing to ring" {
  tab = open_squares()
  draw(tab, [(0, 0), (-380, 2400), (2380, 2400), (2000, 0)])
  expect caption(tab) == "Refused: that would turn Day inside out."
  expect tab.count(css(".ring")) == 0 and shares(tab) == ["50.0%", "50.0%"]
}

test "a crossing is ringed before the stroke is let go" {
  tab = open_squares()
  begin(tab, [(400, 0), (1400, -1000), (600, -1000)])
  expect caption(tab) == "Bring it back to the edge where you began."
  expect tab.count(css(".ring")) == 0
  move_through(tab, [(1600, 0)])
  expect caption(tab) == "That would make an outline cross itself."
  expect tab.count(css(".ring")) == 1
}

test "a stroke that misses says why, and changes nothing" {
  tab = open_squares()
  draw(tab, [(1000, 0)])
  expect caption(tab).starts_with("Hold the button down")
  draw(tab, [(1000, 1000), (1000, 0)])
  expect caption(tab).starts_with("That didn’t start on an edge.")
  draw(tab, [(1000, 0), (1000, 1000)])
  expect caption(tab).starts_with("That didn’t come back.")
  draw(tab, [(1000, 0), (1000, 1000), (2000, 1000)])
  expect caption(tab).starts_with("That ended on another edge.")
  begin(tab, [(400, 0), (1200, -1200), (2000, 0), (2400, -500), (2800, 0)])
  expect caption(tab).starts_with("That went over two copies of one edge")
  tab.pointer_up()
  expect caption(tab).starts_with("That went over two copies of one edge")
  expect shares(tab) == ["50.0%", "50.0%"]
}

test "Escape drops the stroke that's being drawn" {
  tab = open_squares()
  begin(tab, beak)
  tab.press("escape")
  tab.pointer_up()
  expect shares(tab) == ["50.0%", "50.0%"] and tab.count(css(".stroke")) == 0
}

test "Undo and Redo go through strokes and floors alike" {
  tab = open_squares()
  draw(tab, beak)
  tab.click("Slide")
  expect shares(tab) == ["50.0%", "50.0%"]
  tab.click("Undo")
  expect shares(tab) == ["53.5%", "46.5%"]
  tab.click("Undo")
  expect shares(tab) == ["50.0%", "50.0%"] and not caption(tab).contains("gained")
  tab.click("Redo")
  expect shares(tab) == ["53.5%", "46.5%"]
}

test "a pull reshapes the tiles as it goes, and is one step to undo" {
  tab = open_squares()
  tab.click("Pull")

  // A bell that's 1600 wide fills half of its box, so each 100 that it's pulled is 1% of the pair.
  begin(tab, [(1000, 0), (1000, -200)])
  expect shares(tab) == ["52.0%", "48.0%"]
  move_through(tab, [(1000, -500)])
  tab.pointer_up()
  expect caption(tab) == "Day gained 5.0% of the page, and Night gave up exactly that."
  tab.click("Undo")
  expect shares(tab) == ["50.0%", "50.0%"]
}

test "a pull stops short of a collision, and shows it" {
  tab = open_squares()
  tab.click("Pull")
  begin(tab, [(1000, 0), (1000, 1500), (1000, 2300)])
  expect tab.count(css(".ring")) == 2 and shares(tab) == ["35.0%", "65.0%"]
  tab.pointer_up()
  expect tab.count(css(".ring")) == 0 and shares(tab) == ["35.0%", "65.0%"]
}

test "Escape lets a pulled edge spring back, and a click on an edge changes nothing" {
  tab = open_squares()
  tab.click("Pull")
  plain = path_at(tab, ".tiles .body.first")
  begin(tab, [(1000, 0), (1000, -500)])
  tab.press("escape")
  tab.pointer_up()
  draw(tab, [(1000, 50)])
  expect path_at(tab, ".tiles .body.first") == plain
}

test "a stroke is echoed on the tied edges while it's drawn" {
  tab = open_squares()

  // This is on a tile that's upside down, so its echo on the original is the other way up.
  begin(tab, [(-400, -100), (-600, 700)])
  expect path_at(tab, ".stroke .core") == "M-400.0,-100.0 -600.0,700.0"
  expect path_at(tab, ".echo .core") == "M400.0,100.0 600.0,-700.0"
  expect tab.count(css("use[href='#guides']")) == tab.count(css(".tiles use"))
}
