// Chromium's imitation of a pen, and of touches that each have an id. A point is { x, y }.
export function penAndTouches(page) {
  const pen = (type, point) => page.send("Input.dispatchMouseEvent", {
    type, ...point, pointerType: "pen", button: "left", buttons: type === "mouseReleased" ? 0 : 1, clickCount: 1,
  })
  const penDown = point => pen("mousePressed", point)
  const penMove = point => pen("mouseMoved", point)
  const penUp = point => pen("mouseReleased", point)

  const fingers = new Map()
  const touch = (type, touchPoints) => page.send("Input.dispatchTouchEvent", { type, touchPoints })
  const land = (id, point) => touch("touchStart", [...fingers.set(id, { id, ...point }).values()])
  const slide = (id, point) => touch("touchMove", [...fingers.set(id, { id, ...point }).values()])
  const lift = async id => {
    await touch("touchEnd", [fingers.get(id)])
    fingers.delete(id)
  }

  return { penDown, penMove, penUp, land, slide, lift }
}
