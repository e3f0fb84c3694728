// The browser keeps only the design that's open, so others are kept as files.
import icons { Icon }
import json
import uploads { FileButton }
import widgets/toasts

import ./design { Design }
import ./studio

// This is about what a browser would agree to keep.
const largest_file = 5_000_000

pub view DesignFileButtons() {
  <button class="ghost small" on.click={download()}>
    <Icon name={icons.download}/>"Keep a copy"
  </button>
  <FileButton
    class="ghost small"
    accept=".json"
    multiple={false}
    on.files={for file in value { open(file) }}
  >
    <Icon name={icons.folder_open}/>"Open a copy"
  </FileButton>
}

fn download() {
  Files.download(
    Files.from_bytes("{studio.design.title()}.json", "application/json", json.encode(studio.design))
  )
}

action open(file: File) {
  restart if running

  text = if Files.size(file) <= largest_file { await Files.read_text(file) } else { none }
  if text is some(found) and json.try_decode<Design>(found) is some(design) {
    studio.start_from(design)
  } else {
    toasts.show(
      "{Files.name(file)} isn’t a pair of creatures that this page can open.",
      kind: :error,
    )
  }
}
