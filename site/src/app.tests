import test_tabs { css, open_tab }

with test_tabs

test "choosing a floor lays its two shapes" {
  tab = open_tab("/")
  tab.click("Quarter turn")
  expect tab.attribute(css(".tiles .body.first"), "d") == "M0.0,0.0 3000.0,0.0 3000.0,3000.0Z"
  expect tab.attribute(css(".tiles .body.second"), "d") == "M0.0,0.0 3000.0,3000.0 0.0,3000.0Z"
  expect tab.texts(css(".choices [aria-pressed=true]")) == ["Quarter turn"]
}
