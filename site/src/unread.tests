import test_tabs { BrowserTab, TabStorageArea, css, open_tab, wait }

import ./driver { choose, first_name, shelved }

with test_tabs

const cut_short = `{"tiling":`

// What each notice offers as a download.
fn offered(tab: BrowserTab) -> List<Text> {
  List.filled_by(tab.count(css(".unread .alert")), i => {
    tab.click(css(".unread .alert:nth-child({i + 1}) button", text: "Download its text"))
    tab.downloads().last()?.text() else panic("there should be a download")
  })
}

fn dismiss_first(tab: BrowserTab) {
  tab.click(css(".unread .alert:first-child button", text: "Dismiss"))
}

test "a kept design that can't be read is announced and offered, until that's dismissed" {
  tab = open_tab("/")
  expect tab.count(css("[role=alert]")) == 0
  tab.store(:unsent, "design", cut_short, is_heard: false)
  tab.reload()
  expect tab.value(first_name) == "Bird" and tab.is_visible("A kept design couldn’t be read.")

  tab.type(first_name, "Wren")
  expect offered(tab) == [cut_short] and tab.is_enabled("Undo")
  tab.click("Undo")
  expect tab.value(first_name) == "Bird"
  tab.click("Redo")
  tab.reload()
  expect tab.value(first_name) == "Wren" and offered(tab) == [cut_short]

  dismiss_first(tab)
  tab.reload()
  expect tab.value(first_name) == "Wren" and tab.count(css("[role=alert]")) == 0
}

// Opens the page with two designs on the shelf, one that's open, and one of an earlier version's.
fn open_with_work() -> BrowserTab {
  tab = open_tab("/")
  for name in ["Heron", "Crane", "Stork", "Egret"] {
    tab.click("Slide")
    tab.type(first_name, name)
    if name == "Heron" {
      tab.store(:local, "design", tab.stored(:unsent, "design")?.replace("Heron", "Robin"))
    }
  }

  tab
}

// Wherever the browser has the design of this name.
fn find(tab: BrowserTab, name: Str) -> (TabStorageArea, Text, Text) {
  for area in [TabStorageArea.unsent, :local] {
    for key in tab.stored_keys(area) {
      if tab.stored(area, key) is some(text) and text.contains(name) { return (area, key, text) }
    }
  }

  panic("{name} should be stored")
}

test "any design that's damaged is offered as it is, whatever is done next, and costs no other" {
  set_time_limit(4m)
  tab = open_with_work()
  name = each("Robin", "Crane", "Egret")
  (area, key, text) = find(tab, name)
  is_full = each(false, true)
  others =
    ["Stork", "Crane", "Heron"].filter(other => other != name).map(other => "{other} & Night")

  damages: List<Text> = [
    text.first_bytes(90),
    text.replace("1500", "1400").replace("Night", "Nüt") + "\r\n",
    "",
  ]

  // The open design is saved afresh each time, so it can be damaged again.
  times = if name == "Egret" and not is_full { damages.size } else { 1 }
  var owed = List<Text>()
  for damage in damages[..times] {
    tab.store(area, key, damage, is_heard: false)
    owed.push(damage)
    tab.set_storage_full(is_full)
    tab.reload()
    tab.type(first_name, "Wren")
    expect offered(tab).sorted() == owed.sorted()
    tab.set_storage_full(false)
  }

  tab.type(first_name, "Finch")
  tab.reload()
  expect offered(tab).sorted() == owed.sorted() and shelved(tab) == others
  choose(tab, 0)
  expect tab.value(first_name) == "Stork"

  while not owed.is_empty() {
    gone = offered(tab)[0]
    dismiss_first(tab)
    owed.retain(damage => damage != gone)
    tab.reload()
    expect offered(tab).sorted() == owed.sorted()
  }

  expect shelved(tab) == ["Finch & Night"] + others
}

test "a notice comes and goes in every tab, and a shelf with nothing readable isn't shown" {
  tab = open_tab("/")
  other = open_tab("/")
  tab.type(first_name, "Heron")
  tab.click("Slide")
  (area, key, _) = find(tab, "Heron")
  tab.store(area, key, "null")
  tab.store(:unsent, "design", cut_short)
  wait(1s)
  for either in [tab, other] {
    expect offered(either) == [cut_short, "null"] and not either.is_visible("Your designs")
  }

  for _ in 0..2 {
    dismiss_first(tab)
    wait(1s)
  }

  for either in [tab, other] { expect offered(either).is_empty() }
}

test "a text that an earlier version couldn't read, and set aside, is offered too" {
  tab = open_tab("/")
  tab.store(each(TabStorageArea.local, :unsent), "design.unread", cut_short, is_heard: false)
  tab.reload()
  expect offered(tab) == [cut_short]
  dismiss_first(tab)
  tab.reload()
  expect offered(tab).is_empty()
}
