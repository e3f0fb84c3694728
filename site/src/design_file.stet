// A design as a file, to keep outside the browser.
import icons { Icon }
import json
import uploads { FileButton }
import widgets/toasts

import ./design { Design }
import ./fresh_start
import ./studio

pub view DesignFileButtons() {
  <button class="ghost small" on.click={download()}>
    <Icon name={icons.download}/>"Keep a copy"
  </button>
  <FileButton
    class="ghost small"
    accept=".json"
    multiple={false}
    on.files={for file in value { open(file) }}
  >
    <Icon name={icons.folder_open}/>"Open a copy"
  </FileButton>
}

fn download() {
  Files.download(
    Files.from_bytes("{studio.design.title()}.json", "application/json", json.encode(studio.design))
  )
}

action open(file: File) {
  restart if running

  if await design_in(file) is some(design) {
    fresh_start.open(design)
  } else {
    toasts.show(
      "{Files.name(file)} isn’t a pair of creatures that this page can open.",
      kind: :error,
    )
  }
}

fn design_in(file: File) -> Design? {
  // A file is judged only by what's in it, so any design that could be kept can be opened.
  claim any Files.read_text(_) returned text {
    result == if text is some(found) { json.try_decode<Design>(found) } else { none }
  }

  json.try_decode<Design>(try await Files.read_text(file))
}
