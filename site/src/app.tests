import test_tabs { css, open_tab, wait }

import ./driver { beak, draw, first_name, open_squares }

with test_tabs

test "choosing a floor lays its two shapes" {
  tab = open_tab("/")
  tab.click("Quarter turn")
  expect tab.attribute(css(".tiles .body.first"), "d") == "M0.0,0.0 3000.0,0.0 3000.0,3000.0Z"
  expect tab.attribute(css(".tiles .body.second"), "d") == "M0.0,0.0 3000.0,3000.0 0.0,3000.0Z"
  expect tab.texts(css(".choices [aria-pressed=true]")) == ["Quarter turn"]
}

test "the page opens on a finished pair, and offers others" {
  tab = open_tab("/")
  expect tab.value("Name of the first creature") == "Bird" and tab.is_disabled("Undo")
  tab.click("Fox & Elephant")
  expect tab.value("Name of the second creature") == "Elephant"
  expect tab.texts(css(".choices [aria-pressed=true]")) == ["Third turn"]
}

test "starting again says how to get one's own work back" {
  tab = open_squares()
  expect tab.count(css(".toast")) == 0
  draw(tab, beak)
  tab.click("Flip")
  expect tab.is_visible("Day & Night is kept with your designs.")
}

test "a toast doesn't cover the caption" {
  set_time_limit(2m)
  tab = open_squares()
  tab.type(first_name, "Heron")
  tab.click("Flip")
  tab.click("Line")  // This has the longest hint.
  wait(1s)
  for width in [1328, 1000, 810] {
    tab.resize(width, 800)
    toast = tab.bounding_box(css(".toast"))
    expect toast.y + toast.height <= tab.bounding_box(css(".caption")).y
  }
}

test "toasts keep off the buttons of every dialog" {
  set_time_limit(2m)
  tab = open_squares()
  draw(tab, beak)
  for name in ["Heron", "Egret", "Stork"] {
    tab.type(first_name, name)
    tab.click("Slide")
  }

  tab.click(each("Poster", "Templates", "Panel", "Remove Heron & Night"))
  wait(1s)
  for (width, height) in [(1328, 1000), (1000, 600), (740, 360), (340, 600)] {
    tab.resize(width, height)
    toasts = tab.bounding_boxes(css(".toast"))
    buttons = tab.bounding_boxes(css("dialog button:not(.toast button)"))
    expect toasts.size == 3 and buttons.size >= 2
    for toast in toasts {
      expect buttons.all(it => toast.x + toast.width <= it.x or toast.y + toast.height <= it.y)
    }
  }
}

test "every control fits on a narrow phone" {
  tab = open_tab("/")
  tab.resize(340, 700)
  tab.click("Line")
  expect not tab.overflows_horizontally(css("html"))
  for box in tab.bounding_boxes(css("main button")) {
    expect box.x >= 0.0 and box.x + box.width <= 340.0
  }
}

test "the page survives being used at random" {
  set_time_limit(2m)
  tab = open_tab("/")
  tab.run_random_steps(60)
}
