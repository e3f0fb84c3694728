import test_tabs { BrowserTab, css, open_tab, wait }

import ./driver { enter, first_name, make_heron, open_squares }
import ./plan { ring_color }
import ./printout { Printout }

with test_tabs

fn resize(tab: BrowserTab, width: Int, height: Int, tile_size: Int = 100) {
  enter(tab, "Tile size", "{tile_size}")
  enter(tab, "Width", "{width}")
  enter(tab, "Height", "{height}")
}

fn open_panel(width: Int, height: Int, tile_size: Int = 100) -> BrowserTab {
  tab = open_squares()
  tab.click("Panel")
  resize(tab, width, height, tile_size: tile_size)
  tab
}

// Each creature's name, and its numbers of pieces, whole pieces, mirrored pieces and sheets.
fn tallies(tab: BrowserTab) -> List<Text> {
  List.filled_by(
    2,
    i => tab.texts(css(".tallies tbody tr:nth-child({i + 1}) > *")).join(" ").trim(),
  )
}

fn rings(tab: BrowserTab) -> Int { tab.count(css(".sheet [stroke='{ring_color}']")) }
fn about_small(tab: BrowserTab) -> Text { tab.texts(css(".small-pieces")).join("") }
fn refusal(tab: BrowserTab) -> List<Text> { tab.texts(css("dialog .alert.danger")) }
fn buttons(tab: BrowserTab) -> List<Text> { tab.texts(css("dialog footer button")) }
fn file_names(tab: BrowserTab) -> List<Text> { tab.downloads().map(file => copy file.name) }

const none_small = "No piece is small (under 100 mm²)."

test "a first visit has a panel of birds and fish" {
  tab = open_tab("/")
  tab.click("Panel")
  expect tallies(tab) == ["Bird 30 9 0 3", "Fish 24 8 0 3"] and tab.value("Sheet size") == "a4"
  expect tab.texts(css(".small-pieces"))[0].starts_with("5 pieces are small") and rings(tab) == 5
  expect tab.count(css(".sheet .piece")) == 54
}

test "the counts follow the settings" {
  set_time_limit(2m)
  tab = open_squares()
  make_heron(tab)
  tab.click("Panel")
  resize(tab, 400, 350)
  expect tallies(tab) == ["Heron 12 4 0 2", "Night 8 4 0 2"] and rings(tab) == 4
  enter(tab, "Shift down", "10")
  expect tallies(tab) == ["Heron 10 4 0 2", "Night 8 4 0 2"] and rings(tab) == 0
  expect tab.is_visible("No piece is small (under 100 mm²).")

  tab.click("Close")
  tab.click("Turn and flip")
  tab.click("Panel")
  resize(tab, 400, 200)
  expect tallies(tab) == ["Day 4 4 2 2", "Night 4 4 2 2"]
}

test "small pieces can be joined, and the page says how many were" {
  set_time_limit(2m)
  tab = open_squares()
  make_heron(tab)
  tab.click("Panel")
  resize(tab, 400, 350)
  tab.click("Join small pieces")
  expect tallies(tab) == ["Heron 8 4 0 2", "Night 8 4 0 2"] and rings(tab) == 0
  expect tab.count(css(".sheet .piece")) == 16
  expect about_small(tab) == "4 pieces were joined to their neighbors. {none_small}"

  enter(tab, "Shift down", "10")
  expect about_small(tab) == "No pieces were joined. {none_small}"

  enter(tab, "Shift down", "0")
  tab.click("Join small pieces")
  expect tallies(tab) == ["Heron 12 4 0 2", "Night 8 4 0 2"] and rings(tab) == 4
  expect about_small(tab)
    == "4 pieces are small (under 100 mm²), and are ringed on the plan. Tick “Join small pieces”, or try another size or shift."
}

test "just one small piece is spoken of in the singular, and so is its joining" {
  tab = open_panel(106, 106)
  for shift in ["Shift right", "Shift down"] { enter(tab, shift, "-47") }
  expect tallies(tab) == ["Day 2 1 0 1", "Night 2 0 0 1"] and rings(tab) == 1
  expect about_small(tab)
    == "1 piece is small (under 100 mm²), and is ringed on the plan. Tick “Join small pieces”, or try another size or shift."

  tab.click("Join small pieces")
  expect tallies(tab) == ["Day 1 1 0 1", "Night 2 0 0 1"] and rings(tab) == 0
  expect about_small(tab) == "1 piece was joined to its neighbor. {none_small}"
}

test "a joined piece that's too large is refused, until it's apart again" {
  tab = open_panel(381, 381, tile_size: 190)
  tab.click("Join small pieces")
  expect refusal(tab)[0].starts_with("Piece 1 (Day) is too large for A4 sheets")
  expect refusal(tab)[0].contains("190.5 × 190.5 mm") and buttons(tab) == ["Close"]
  tab.click("Join small pieces")
  expect refusal(tab).is_empty()
}

test "a person can look through the plan and the sheets, and download one or all" {
  set_time_limit(2m)
  tab = open_panel(400, 200)
  expect tab.is_disabled("Previous") and tab.is_visible("Day & Night")
  tab.type("Showing", "3")
  tab.click("Next")
  expect tab.texts(css(".sheet text"))[0] == "Night, sheet 2 of 2" and tab.is_disabled("Next")
  tab.click("Download sheet")
  tab.click("Download all")
  wait(2s)
  expect file_names(tab)[1..] == [
    "Day & Night panel plan.svg",
    "Day & Night panel Day (first) sheet 1 of 2.svg",
    "Day & Night panel Day (first) sheet 2 of 2.svg",
    "Day & Night panel Night (second) sheet 1 of 2.svg",
    "Day & Night panel Night (second) sheet 2 of 2.svg",
  ]
  expect tab.downloads()[0] == tab.downloads()[5]

  // The sheet that was showing is gone.
  tab.type("Sheet size", "large")
  expect tab.texts(css(".sheet text"))[0] == "Night, sheet 1 of 1"
}

test "creatures that have one name still have their own rows and files" {
  tab = open_tab("/")
  tab.type(first_name, "Fish")
  tab.click("Panel")
  expect tallies(tab) == ["Fish (first) 30 9 0 3", "Fish (second) 24 8 0 3"]
  tab.click("Download all")
  wait(2s)
  expect Set.of(file_names(tab)).size == 7
}

test "all the files are of one panel, though it's changed or closed meanwhile" {
  set_time_limit(2m)
  tab = open_panel(800, 600)
  tab.click("Download all")
  enter(tab, "Width", "100")
  expect tab.is_disabled("Download all")
  tab.click("Close")
  wait(10s)
  numbers = tab.downloads()[1..].flat_map(file => Printout(file.text()).numbers().map(it => it.0))
  expect numbers.sorted() == List.filled_by(48, i => i + 1)
}

test "downloading can be stopped" {
  tab = open_panel(800, 600)
  tab.click("Download all")
  wait(300ms)
  expect tab.is_visible("Downloading 3 of 25 files…")
  tab.click("Stop")
  wait(10s)
  expect tab.downloads().size == 3 and tab.is_enabled("Download all")
}

test "a piece that's too large is refused, until the sheets are larger" {
  tab = open_panel(400, 400, tile_size: 200)
  expect refusal(tab) == [
    "Piece 1 (Day) is too large for A4 sheets, even after a quarter turn. It’s 200 × 200 mm, and there’s room for 190 × 277 mm. Try a smaller tile size, or 300 × 300 mm sheets.",
  ]
  expect buttons(tab) == ["Close"] and tab.value("Tile size") == "200"
  expect tallies(tab) == ["Day 2 2 0", "Night 2 2 0"]

  tab.type("Sheet size", "square")
  expect refusal(tab).is_empty() and tallies(tab) == ["Day 2 2 0 2", "Night 2 2 0 2"]
  expect buttons(tab) == ["Download all", "Download plan", "Close"]
}

test "over a thousand pieces are refused, and the settings are kept" {
  set_time_limit(2m)
  tab = open_panel(3000, 3000, tile_size: 20)
  tab.reload()
  tab.click("Panel")
  expect refusal(tab) == [
    "This panel would have too many pieces: over 1,000. Try a larger tile size, or a smaller width or height.",
  ]
  expect buttons(tab) == ["Close"] and tab.value("Width") == "3000"

  enter(tab, "Shift down", "10")
  resize(tab, 800, 500, tile_size: 20)
  expect tallies(tab) == ["Day 500 500 0 6", "Night 500 500 0 6"] and tab.is_enabled("Download all")
}

test "the dialog follows a change in another tab" {
  (tab, other) = (open_tab("/"), open_tab("/"))
  for either in [tab, other] { either.click("Panel") }
  resize(other, 100, 50, tile_size: 300)
  wait(1s)
  expect tab.value("Width") == "100" and tallies(tab) == ["Bird 1 0 0 1", "Fish 0 0 0 0"]
}

test "the dialog fits a phone, and the whole of each page shows" {
  set_time_limit(2m)
  tab = open_tab("/")
  tab.type(first_name, "W".repeat(20))
  tab.resize(340, 700)
  tab.click("Panel")
  for _ in 0..2 {
    expect not tab.overflows_horizontally(css("dialog"))
      and not tab.overflows_horizontally(css(".tallies"))
    (frame, sheet) = (tab.bounding_box(css(".zoomable-frame")), tab.bounding_box(css(".sheet")))
    expect frame.x >= 0.0 and frame.x + frame.width <= 340.0 and sheet.height > 200.0
    expect sheet.width <= frame.width and sheet.height <= frame.height
    tab.click("Next")
  }
}
