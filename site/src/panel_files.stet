// Saves a panel's plan and its sheets as files. The plan is page 0, and the sheets follow.
import ./cutting { Cutting }
import ./cutting_sheet { cutting_sheet }
import ./design { Design }
import ./plan { plan }
import ./sheet { Sheet }
import ./sheet_file
import ./stock { Nesting }

// While all the files are being saved: how many have been, and how many there are.
pub var progress = (0, 0)

pub fn page(design: Design, cutting: Cutting, nesting: read Nesting?, index: Size) -> Sheet {
  if index > 0 and nesting is some(found) {
    cutting_sheet(design, cutting, found, index - 1)
  } else {
    plan(design, cutting)
  }
}

// Two creatures' names could be the same once the browser has cleaned them, so the role is given
// too.
fn file_name(design: Design, nesting: Nesting, index: Size) -> Text {
  if index == 0 { return "{design.title()} panel plan.svg" }
  heading = nesting.headings[index - 1]
  creature = "{design.name(heading.role)} ({heading.role.name})"
  "{design.title()} panel {creature} sheet {heading.number} of {heading.count}.svg"
}

pub fn download(design: Design, cutting: Cutting, nesting: Nesting, index: Size) {
  text = sheet_file.write(design, page(design, cutting, nesting, index))
  Files.download(Files.from_bytes(file_name(design, nesting, index), "image/svg+xml", text))
}

// The files are all of the panel as it was at the start, whatever is changed meanwhile.
pub action download_all(take design: Design, take cutting: Cutting, take nesting: Nesting) {
  skip if running

  for index in 0..=nesting.headings.size {
    // A browser takes no more than ten a second, and making them all at once could freeze the page.
    if index > 0 { await sleep(120ms) }
    download(design, cutting, nesting, index)
    @progress = (index + 1, nesting.headings.size + 1)
  }
}
