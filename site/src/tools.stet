// What a person can do with the pointer.

pub table Tool | label: Str | reshapes: Bool | hint: Str {
  edge         | "Edge"     | true           | "Draw out from any edge and back to it, to make a beak, a fin or a tail."
  pull         | "Pull"     | true           | "Take hold of any edge and pull. Zoom in for a finer touch."
  move         | "Move"     | false          | "Drag to move around. Two fingers or the wheel will do that with any tool."
}
