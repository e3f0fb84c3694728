// What a person can do with the pointer.

pub table Tool | label: Str | reshapes: Bool | hint: Str {
  edge         | "Edge"     | true           | "Draw out from any edge and back to it, to make a beak, a fin or a tail."
  pull         | "Pull"     | true           | "Take hold of any edge and pull. Zoom in for a finer touch."
  line         | "Line"     | false          | "Draw feathers, scales or whiskers inside a creature, and all of its kind get them."
  patch        | "Patch"    | false          | "Draw round a wing, a belly or a spot to fill it with color."
  eye          | "Eye"      | false          | "Click inside a creature to give it an eye, or drag to choose the size."
  erase        | "Erase"    | false          | "Click a line, a patch or an eye to take it off every creature of that kind."
  move         | "Move"     | false          | "Drag to move around. Two fingers or the wheel will do that with any tool."
}

pub fn Tool.uses_ink(self) -> Bool { self is :line | :patch }

// The tools are on the number keys, in the order that they're shown.
pub fn Tool.key(self) -> Text { "{Int(self) + 1}" }
