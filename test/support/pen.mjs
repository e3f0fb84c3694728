// Chromium's imitation of a pen, and of touches that each have an id.
export function penAndTouches(page) {
  const pen = (type, point) => page.mouse(type, point, { pointerType: "pen", buttons: type === "mouseReleased" ? 0 : 1 })
  const penDown = point => pen("mousePressed", point)
  const penMove = point => pen("mouseMoved", point)
  const penUp = point => pen("mouseReleased", point)

  const fingers = new Map()
  const touch = (type, touchPoints) => page.send("Input.dispatchTouchEvent", { type, touchPoints })
  const land = (id, point) => touch("touchStart", [...fingers.set(id, { id, ...point }).values()])
  const slide = (id, point) => touch("touchMove", [...fingers.set(id, { id, ...point }).values()])
  const lift = async id => {
    await touch("touchEnd", [fingers.get(id)])
    fingers.delete(id)
  }

  let seed = 1
  const below = count => (seed = (seed * 48271) % 2147483647) % count

  // Up to three touches land before the pen or while it's down. Each may slide once the pen is down,
  // and lifts before it or after it. The result has what they do before each of the pen's steps.
  function restingHand(spots, steps) {
    const moments = Array.from({ length: steps + 1 }, () => [])
    for (let id = 1, count = 1 + below(3); id <= count; id++) {
      const spot = spots[below(spots.length)]
      const lands = below(steps)
      const first = Math.max(lands, 1)
      const lifts = first + below(steps + 1 - first)
      moments[lands].push(() => land(id, spot))
      if (below(2) === 0) {
        for (let i = first; i <= lifts; i++) {
          moments[i].push(() => slide(id, { x: spot.x + 9 * i * id, y: spot.y - 40 * i }))
        }
      }
      moments[lifts].push(() => lift(id))
    }
    return moments
  }

  return { penDown, penMove, penUp, land, slide, lift, restingHand }
}
