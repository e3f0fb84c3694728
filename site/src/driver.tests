// Steps and questions that the page tests share. Positions are in the pattern's own units.
import test_tabs { BrowserTab, TabStorageArea, css, open_tab, role }

pub const first_name = "Name of the first creature"

pub fn stage() -> Text { css("#stage") }

// Opens the page on plain squares, of which the first runs from (0, 0) to (2000, 2000).
pub fn open_squares() -> BrowserTab {
  tab = open_tab("/")
  tab.resize(1328, 1000)  // The stage is then 1000 pixels square, and a pixel is 10 units.
  tab.click("Half turn")
  tab
}

pub fn move_through(tab: BrowserTab, points: [(Int, Int)]) {
  for (x, y) in points { tab.point_at(stage(), F64(x), F64(y)) }
}

// Draws without letting go.
pub fn begin(tab: BrowserTab, points: [(Int, Int)]) {
  move_through(tab, points[..1])
  tab.pointer_down()
  move_through(tab, points[1..])
}

pub fn draw(tab: BrowserTab, points: [(Int, Int)]) {
  begin(tab, points)
  tab.pointer_up()
}

pub const beak: List<(Int, Int)> = [(400, 0), (600, -700), (1200, 0)]

pub fn caption(tab: BrowserTab) -> Text { tab.texts(css(".caption")).join("") }
pub fn shares(tab: BrowserTab) -> List<Text> { tab.texts(css(".share")) }

pub fn path_at(tab: BrowserTab, selector: Str) -> Text {
  tab.attribute(css(selector), "d") else panic("{selector} has no path")
}

// Whether the pair is laid at (x, y), either as it is or after half a turn.
pub fn has_pair(tab: BrowserTab, x: Int, y: Int, is_turned: Bool = false) -> Bool {
  one = if is_turned { "-1.000000" } else { "1.000000" }
  matrix = "matrix({one} 0.000000 0.000000 {one} {x}.000000 {y}.000000)"
  tab.count(css(".tiles use[href='#pair-0-0'][transform='{matrix}']")) == 1
}

pub fn copy_of_design(tab: BrowserTab) -> Text {
  tab.click("Keep a copy")
  tab.downloads().last()?.text() else panic("there should be a download")
}

pub fn open_copy(tab: BrowserTab, text: Str, name: Str = "copy.json") {
  tab.add_file(name, "application/json", text.bytes)
  tab.type(css("input[type=file]"), name)
}

// A browser that's killed can lose its latest writes to any area but `:unsent`.
pub fn kill_and_reopen(tab: BrowserTab) {
  for area in TabStorageArea.all.filter(area => area != :unsent) {
    for key in tab.stored_keys(area) { tab.store(area, key, none, is_heard: false) }
  }

  tab.reload()
}

// Only the stage counts, since that's what is in view while a person draws.
pub fn says_unsaved(tab: BrowserTab) -> Bool { tab.has_text(css("main"), "isn’t saved") }

// The titles on the shelf, in order.
pub fn shelved(tab: BrowserTab) -> List<Text> { tab.texts(css(".shelf .open")) }

// These count from 0, at the front of the shelf.
pub fn choose(tab: BrowserTab, place: Int) {
  tab.click(css(".shelf li:nth-child({place + 1}) .open"))
}

pub fn ask_to_remove(tab: BrowserTab, place: Int) {
  tab.click(css(".shelf li:nth-child({place + 1}) .remove"))
}

pub fn make_heron(tab: BrowserTab) {
  draw(tab, beak)
  tab.type(first_name, "Heron")
}

// Finishes an entry in the panel's dialog.
pub fn enter(tab: BrowserTab, label: Str, entry: Str) {
  tab.type(label, entry)
  tab.press_in(label, "enter")
}

// Each way of changing the open design.
pub type Work = stroke | detail | name | color | example | undo | redo

pub fn carry_out(tab: BrowserTab, work: Work) {
  match work {
    :stroke => draw(tab, [(400, 2000), (600, 2500), (1200, 2000)])
    :detail => {
      tab.click("Eye")
      draw(tab, [(500, 500)])
    }
    :name => tab.type(first_name, "Heron")
    :color => tab.type("Color of the second creature", "#aa3300")
    :example => tab.click("Bat & Ghost")
    :undo => tab.click("Undo")
    :redo => for button in ["Undo", "Redo"] { tab.click(button) }
  }
}
