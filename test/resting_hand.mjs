#!/usr/bin/env node
// A pen, and a hand that rests on the screen.
import assert from "node:assert/strict"
import { withSite } from "./support/chromium.mjs"
import { penAndTouches } from "./support/pen.mjs"
import { at, beak, pixel } from "./support/points.mjs"

await withSite(async start => {
  const page = await start()
  const { penDown, penMove, penUp, land, slide, lift, restingHand } = penAndTouches(page)

  const unmoved = "-5000.0 -5000.0 10000.0 10000.0"

  const test = (title, tool, steps) => page.test(title, async () => {
    await page.click("Half turn")
    await page.click(tool)
    await steps()
  })

  await test("a hand that lands and slides in the middle of a stroke does nothing", "Edge", async () => {
    await penDown(beak[0])
    await penMove(beak[1])
    await land(1, at(2500, 2500))
    await land(2, at(3000, 3000))
    await slide(1, at(2000, 2800))
    await slide(2, at(3600, 3000))
    await penMove(beak[2])
    await penUp(beak[2])
    await slide(1, at(1000, 3000))
    await slide(2, at(4000, 4000))
    await lift(1)
    await lift(2)
    await page.settle()
    assert.deepEqual(await page.texts(".share"), ["53.5%", "46.5%"])
    assert.equal(await page.viewBox(), unmoved)
  })

  await test("a pen draws though a hand came down first, and fingers work again afterward", "Eye", async () => {
    await land(1, at(3000, 1000))
    await penDown(at(1000, 1000))
    await penUp(at(1000, 1000))
    await lift(1)
    await page.settle()

    assert.equal(await page.firstMarkCount(), 4)
    assert.equal((await page.texts(".tiles .details.second path")).length, 0)

    await land(1, at(0, 0))
    await land(2, at(1000, 0))
    await slide(2, at(2000, 0))
    await page.settle()
    await lift(1)
    await lift(2)
    assert.equal(await page.viewBox(), "-2500.0 -2500.0 5000.0 5000.0")
  })

  // All that a touch could have changed.
  async function state() {
    await page.settle()
    return await page.run(() => ({
      stored: Object.values(localStorage).filter(text => text.startsWith('{"tiling"')).sort(),
      viewBox: document.querySelector("#stage").getAttribute("viewBox"),
      guides: document.querySelector(".guides").innerHTML,
      words: document.body.innerText,
      tool: document.querySelector(".tool[aria-pressed=true]").textContent,
      isTyping: document.activeElement.matches("input"),
      window: [scrollY, visualViewport.scale],
    }))
  }

  // Returns what the page is like halfway through the stroke, and after it.
  async function drawWith(tool, stroke, handAt) {
    await page.reset()
    await page.run(() => document.querySelectorAll(".choices button")[2].click())

    // This gives Erase something to take, and Undo something to undo.
    await page.click("Eye")
    await penDown(stroke[0])
    await penUp(stroke[0])
    await page.click(tool)

    const seen = []
    const steps = [
      () => penDown(stroke[0]),
      () => penMove(stroke[1]),
      async () => seen.push(await state()),
      () => penMove(stroke[2]),
      () => penUp(stroke[2]),
    ]
    const moments = handAt ? restingHand(await handAt(), steps.length) : []
    for (const [i, step] of [...steps, async () => seen.push(await state())].entries()) {
      for (const happen of moments[i] ?? []) await happen()
      await step()
    }
    return seen
  }

  async function compare(tool, stroke, handAt, times) {
    await test(`with ${tool}, a pen does the same wherever and whenever a hand rests`, tool, async () => {
      const alone = await drawWith(tool, stroke)
      for (let i = 0; i < times; i++) assert.deepEqual(await drawWith(tool, stroke, handAt), alone)
    })
  }

  const buttons = labels => Promise.all(labels.map(label => page.middleOf(label)))
  for (const tool of ["Edge", "Pull", "Line", "Patch", "Eye", "Erase", "Move"]) {
    await compare(tool, beak, async () => [
      at(3000, 1000), at(1000, 2000), beak[0], at(-2500, 3000), pixel(100, 228),
      ...await buttons(["Undo", "Zoom in", "Move", "Slide", "Poster"]),
    ], 8)
  }

  // On a narrow screen, a touch beside the stage could scroll the whole page.
  await page.resize(700, 1000)
  await compare(
    "Line",
    [pixel(300, 400), pixel(340, 430), pixel(380, 400)],
    async () => [pixel(200, 850), pixel(500, 980)],
    8,
  )
})
