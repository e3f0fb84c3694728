// What's on the screen, by the browser's ids for pointers, and which touches are a resting hand.

pub type Contacts {
  pub readonly pen: Int?,
  // The touches that are down, and that count.
  pub readonly fingers: Set<Int>,
  // A touch stays here after it lifts, since its last events are still to come.
  pub readonly resting: Set<Int>,
}
  // While a pen is down, no touch counts.
  claim @pen is none or @fingers.is_empty()
  claim every id in @fingers { not @resting.has(id) }

pub fn Contacts.new() -> Contacts { Contacts { pen: none, fingers: Set(), resting: Set() } }

pub fn Contacts.press_pen(edit self, id: Int) {
  claim @pen == id
  claim every touch: Int {
    @resting.has(touch) == ((old @resting).has(touch) or (old @fingers).has(touch))
  }

  for finger in replace(edit @fingers, Set()) { @resting.add(finger) }
  @pen = id
}

pub fn Contacts.touch(edit self, id: Int) {
  claim @pen == old @pen
  claim @resting.has(id) == (@pen is not none) and @fingers.has(id) == (@pen is none)
  claim every other: Int {
    other == id
      or (@resting.has(other) == (old @resting).has(other)
        and @fingers.has(other) == (old @fingers).has(other))
  }

  if @pen is none {
    _ = @resting.swap_remove(id)
    @fingers.add(id)
  } else {
    @resting.add(id)
  }
}

pub fn Contacts.lift(edit self, id: Int) {
  claim @pen == if old @pen == id { none } else { old @pen }
  claim every other: Int {
    @fingers.has(other) == (other != id and (old @fingers).has(other))
  }

  // A hand that rested under a pen is still ignored when the pen has gone.
  claim identical(@resting, old @resting)

  if @pen == id { @pen = none }
  _ = @fingers.swap_remove(id)
}

test "a touch is ignored from when it meets a pen until its id is used again" {
  var contacts = Contacts()
  contacts.touch(5)
  contacts.press_pen(2)
  contacts.touch(6)
  contacts.lift(2)
  contacts.lift(5)
  expect contacts.resting.keys() == [5, 6] and contacts.fingers.is_empty()
  contacts.touch(5)
  expect contacts.resting.keys() == [6] and contacts.fingers.keys() == [5]
}
