#!/usr/bin/env node
// The mouse's other buttons, and Ctrl with its wheel, which a page test doesn't have.
import assert from "node:assert/strict"
import { withSite } from "./support/chromium.mjs"

const ctrl = 2

await withSite(async start => {
  const page = await start()
  const mouse = (type, details) => page.send("Input.dispatchMouseEvent", { type, ...details })
  const viewBox = () => page.run(() => document.querySelector("#stage").getAttribute("viewBox"))

  const test = (title, steps) => page.test(title, async () => {
    await page.click("Half turn")
    await steps()
  })

  for (const button of ["right", "middle"]) {
    await test(`a drag with the ${button} button moves the pattern, and draws nothing`, async () => {
      await mouse("mousePressed", { x: 868, y: 500, button, clickCount: 1 })
      await mouse("mouseMoved", { x: 968, y: 550, button })
      await page.settle()
      assert.deepEqual(await page.texts(".stroke"), [])
      await mouse("mouseReleased", { x: 968, y: 550, button, clickCount: 1 })
      await page.settle()
      assert.equal(await viewBox(), "-6000.0 -5500.0 10000.0 10000.0")
      assert.deepEqual(await page.texts(".share"), ["50.0%", "50.0%"])
      assert.deepEqual(await page.texts(".caption"), [
        "Draw out from any edge and back to it, to make a beak, a fin or a tail.",
      ])

      await page.load()
      assert.equal(await viewBox(), "-5000.0 -5000.0 10000.0 10000.0")
    })
  }

  // The point of the pattern that's under a pixel, to the nearest unit.
  const under = pixel => page.run(({ x, y }) => {
    const found = new DOMPoint(x, y).matrixTransform(document.querySelector("#stage").getScreenCTM().inverse())
    return [found.x, found.y].map(it => Math.round(it) || 0)
  }, pixel)

  for (const pixel of [{ x: 828, y: 500 }, { x: 1028, y: 700 }]) {
    await test(`Ctrl with the wheel turned up zooms in about (${pixel.x}, ${pixel.y})`, async () => {
      const before = await under(pixel)
      await mouse("mouseWheel", { ...pixel, deltaX: 0, deltaY: -100, modifiers: ctrl })
      await page.until(() => document.querySelector("#stage").viewBox.baseVal.width !== 10_000)
      assert.ok(Number((await viewBox()).split(" ")[2]) < 10_000)
      assert.deepEqual(await under(pixel), before)
    })
  }
})
