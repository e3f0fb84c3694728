#!/usr/bin/env node
// The mouse's other buttons, and Ctrl with its wheel, which a page test doesn't have.
import assert from "node:assert/strict"
import { withSite } from "./support/chromium.mjs"
import { pixel } from "./support/points.mjs"

const ctrl = 2

await withSite(async start => {
  const page = await start()

  const test = (title, steps) => page.test(title, async () => {
    await page.click("Half turn")
    await steps()
  })

  for (const button of ["right", "middle"]) {
    await test(`a drag with the ${button} button moves the pattern, and draws nothing`, async () => {
      await page.mouse("mousePressed", pixel(868, 500), { button })
      await page.mouse("mouseMoved", pixel(968, 550), { button })
      await page.settle()
      assert.deepEqual(await page.texts(".stroke"), [])
      await page.mouse("mouseReleased", pixel(968, 550), { button })
      await page.settle()
      assert.equal(await page.viewBox(), "-6000.0 -5500.0 10000.0 10000.0")
      assert.deepEqual(await page.texts(".share"), ["50.0%", "50.0%"])
      assert.deepEqual(await page.texts(".caption"), [
        "Draw out from any edge and back to it, to make a beak, a fin or a tail.",
      ])

      await page.load()
      assert.equal(await page.viewBox(), "-5000.0 -5000.0 10000.0 10000.0")
    })
  }

  // The point of the pattern that's under a pixel, to the nearest unit.
  const under = point => page.run(({ x, y }) => {
    const found = new DOMPoint(x, y).matrixTransform(document.querySelector("#stage").getScreenCTM().inverse())
    return { x: Math.round(found.x) || 0, y: Math.round(found.y) || 0 }
  }, point)

  for (const point of [pixel(828, 500), pixel(1028, 700)]) {
    await test(`Ctrl with the wheel turned up zooms in about (${point.x}, ${point.y})`, async () => {
      const before = await under(point)
      await page.mouse("mouseWheel", point, { button: "none", deltaX: 0, deltaY: -100, modifiers: ctrl })
      await page.until(() => document.querySelector("#stage").viewBox.baseVal.width !== 10_000)
      assert.ok(Number((await page.viewBox()).split(" ")[2]) < 10_000)
      assert.deepEqual(await under(point), before)
    })
  }
})
