#!/usr/bin/env node
// A pen, and a hand that rests on the screen.
import assert from "node:assert/strict"
import { withSite } from "./support/chromium.mjs"

// The pixel at a point of the pattern. On plain squares, Day runs from (0, 0) to (2000, 2000).
const at = (x, y) => ({ x: 828 + x / 10, y: 500 + y / 10 })
const beak = [at(400, 0), at(600, -700), at(1200, 0)]

await withSite(async start => {
  const page = await start()

  const pen = (type, point) => page.send("Input.dispatchMouseEvent", {
    type, ...point, pointerType: "pen", button: "left", buttons: type === "mouseReleased" ? 0 : 1, clickCount: 1,
  })
  const penDown = point => pen("mousePressed", point)
  const penMove = point => pen("mouseMoved", point)
  const penUp = point => pen("mouseReleased", point)

  const fingers = new Map()
  const touch = (type, touchPoints) => page.send("Input.dispatchTouchEvent", { type, touchPoints })
  const land = (id, point) => touch("touchStart", [...fingers.set(id, { id, ...point }).values()])
  const slide = (id, point) => touch("touchMove", [...fingers.set(id, { id, ...point }).values()])
  const lift = async id => {
    await touch("touchEnd", [fingers.get(id)])
    fingers.delete(id)
  }

  const viewBox = () => page.run(() => document.querySelector("#stage").getAttribute("viewBox"))
  const unmoved = "-5000.0 -5000.0 10000.0 10000.0"

  async function test(title, tool, steps) {
    await page.run(() => localStorage.clear())
    await page.load()
    await page.click("Half turn")
    await page.click(tool)
    try {
      await steps()
    } catch (error) {
      console.error(`failed: "${title}"\n${error.message}`)
      process.exitCode = 1
    }
  }

  await test("a hand that lands and slides in the middle of a stroke does nothing", "Edge", async () => {
    await penDown(beak[0])
    await penMove(beak[1])
    await land(1, at(2500, 2500))
    await land(2, at(3000, 3000))
    await slide(1, at(2000, 2800))
    await slide(2, at(3600, 3000))
    await penMove(beak[2])
    await penUp(beak[2])
    await slide(1, at(1000, 3000))
    await slide(2, at(4000, 4000))
    await lift(1)
    await lift(2)
    await page.settle()
    assert.deepEqual(await page.texts(".share"), ["53.5%", "46.5%"])
    assert.equal(await viewBox(), unmoved)
  })

  await test("a pen draws though a hand came down first, and fingers work again afterward", "Eye", async () => {
    await land(1, at(3000, 1000))
    await penDown(at(1000, 1000))
    await penUp(at(1000, 1000))
    await lift(1)
    await page.settle()

    // An eye is four circles.
    assert.equal((await page.texts(".tiles .details.first path")).length, 4)
    assert.equal((await page.texts(".tiles .details.second path")).length, 0)

    await land(1, at(0, 0))
    await land(2, at(1000, 0))
    await slide(2, at(2000, 0))
    await page.settle()
    await lift(1)
    await lift(2)
    assert.equal(await viewBox(), "-2500.0 -2500.0 5000.0 5000.0")
  })
})
