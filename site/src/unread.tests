import test_tabs { BrowserTab, css, open_tab }

import ./driver { first_name }

with test_tabs

const cut_short = `{"tiling":`

// What each notice offers as a download.
fn offered(tab: BrowserTab) -> List<Text> {
  List.filled_by(tab.count(css(".unread .alert")), i => {
    tab.click(css(".unread .alert:nth-child({i + 1}) button", text: "Download its text"))
    tab.downloads().last()?.text() else panic("there should be a download")
  })
}

fn dismiss_first(tab: BrowserTab) {
  tab.click(css(".unread .alert:first-child button", text: "Dismiss"))
}

test "a kept design that can't be read is announced and offered, until that's dismissed" {
  tab = open_tab("/")
  expect tab.count(css("[role=alert]")) == 0
  tab.store(:unsent, "design", cut_short, is_heard: false)
  tab.reload()
  expect tab.value(first_name) == "Bird" and tab.is_visible("A kept design couldn’t be read.")

  tab.type(first_name, "Wren")
  expect offered(tab) == [cut_short]
  tab.reload()
  expect tab.value(first_name) == "Wren" and offered(tab) == [cut_short]

  dismiss_first(tab)
  tab.reload()
  expect tab.value(first_name) == "Wren" and tab.count(css("[role=alert]")) == 0
}
