fn after(news: [News]) -> (Footing, Text?) {
  var standing = Standing("heron")
  for it in news { standing.hear(it) }
  (standing.footing, standing.spent)
}

test "a tab that's out of step keeps its spent text, until it agrees with the browser again" {
  expect after([:spoiled]) == (:behind, "heron")
  expect after([:no_room_for_both, :spoiled]) == (:blocked, "heron")
  expect after([:no_room_for_both, :save_failed]) == (:behind, "heron")
  expect after([:no_room_for_both, :agreed("wren")]) == (:in_step, "wren")
}

test "a discarded text may be saved over" {
  expect after([:save_failed, :discarded("wren")]) == (:behind, "wren")
}

test "a design that was left on the shelf may only be saved over at once" {
  expect after([:left_on_shelf]) == (:in_step, "heron")
  expect after([:save_failed, :left_on_shelf]) == (:behind, none)
}
