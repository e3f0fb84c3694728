import test_tabs { BrowserTab, css }

import ./driver { beak, begin, draw, has_pair, open_squares, shares, stage }

with test_tabs

fn view_box(tab: BrowserTab) -> Text { tab.attribute(stage(), "viewBox") else "" }

test "zooming in keeps the middle, and a stroke still lands where it's drawn" {
  tab = open_squares()
  expect view_box(tab) == "-5000.0 -5000.0 10000.0 10000.0"
  tab.click("Zoom in")
  expect view_box(tab) == "-3571.4 -3571.4 7142.9 7142.9"
  draw(tab, beak)
  expect shares(tab) == ["53.5%", "46.5%"]
}

test "zooming in stops at the sixth click" {
  tab = open_squares()
  for _ in 0..6 {
    expect tab.is_enabled("Zoom in")
    tab.click("Zoom in")
  }

  expect tab.is_disabled("Zoom in") and view_box(tab) == "-833.3 -833.3 1666.7 1666.7"
}

test "zooming out stops while there are still only a few hundred tiles" {
  tab = open_squares()
  for _ in 0..4 { tab.click("Zoom out") }
  expect tab.is_disabled("Zoom out") and tab.count(css(".tiles use")) < 150
}

test "there are tiles wherever the page is moved to" {
  tab = open_squares()
  expect not has_pair(tab, 40_000, 0)
  tab.scroll_by(stage(), 4000.0, 0.0)
  expect view_box(tab) == "35000.0 -5000.0 10000.0 10000.0"
  expect has_pair(tab, 40_000, 0) and not has_pair(tab, 0, 0)
  draw(tab, beak.map(((x, y)) => (x + 40_000, y)))
  expect shares(tab) == ["53.5%", "46.5%"]
}

test "the Move tool and the arrow keys move the page, and draw nothing" {
  tab = open_squares()
  tab.click("Move")
  draw(tab, [(0, 0), (1000, 500)])
  expect view_box(tab) == "-6000.0 -5500.0 10000.0 10000.0"
  tab.press_in(stage(), "right")
  expect view_box(tab) == "-5000.0 -5500.0 10000.0 10000.0"
  expect shares(tab) == ["50.0%", "50.0%"]
}

fn touch_beak(tab: BrowserTab) {
  tab.finger_down(stage(), 400.0, 0.0)
  tab.finger_move(stage(), 600.0, -700.0)
  tab.finger_move(stage(), 1200.0, 0.0)
}

test "a finger draws, unless the touch is taken away or a second finger joins it" {
  tab = open_squares()
  touch_beak(tab)
  tab.cancel_touch()
  expect shares(tab) == ["50.0%", "50.0%"]

  touch_beak(tab)
  tab.finger_down(stage(), -1000.0, 0.0, finger: 2)
  tab.finger_up(finger: 2)
  tab.finger_up()
  expect shares(tab) == ["50.0%", "50.0%"]

  touch_beak(tab)
  tab.finger_up()
  expect shares(tab) == ["53.5%", "46.5%"]
}

test "two fingers pinch to zoom" {
  tab = open_squares()
  tab.finger_down(stage(), 0.0, 0.0)
  tab.finger_down(stage(), 1000.0, 0.0, finger: 2)
  tab.finger_move(stage(), 2000.0, 0.0, finger: 2)
  expect view_box(tab) == "-2500.0 -2500.0 5000.0 5000.0"
}
