#!/usr/bin/env node
// A pen, and a hand that rests on Panel's picture.
import assert from "node:assert/strict"
import { withSite } from "./support/chromium.mjs"
import { penAndTouches } from "./support/pen.mjs"

const onPlan = { x: 600, y: 600 }
const swipe = [550, 450, 350, 250].map(x => ({ x, y: 450 }))

await withSite(async start => {
  const page = await start()
  const { penDown, penMove, penUp, land, slide, lift } = penAndTouches(page)

  // Which sheet shows, and where it is in its frame once it has stopped moving.
  async function picture() {
    await page.settle()
    return await page.run(async () => {
      await Promise.allSettled(document.getAnimations().map(it => it.finished))
      const [frame, paper] = [".zoomable-frame", ".paper"].map(it => document.querySelector(it).getBoundingClientRect())
      return {
        title: document.querySelector("[aria-label=Showing]").selectedOptions[0].text,
        zoom: Math.round(paper.width / frame.width * 10) / 10,
        shift: [paper.x - frame.x, paper.y - frame.y].map(it => Math.abs(Math.round(it))),
      }
    })
  }

  const unzoomed = title => ({ title, zoom: 1, shift: [0, 0] })

  async function swipeWithFinger() {
    await land(8, swipe[0])
    for (const point of swipe.slice(1)) await slide(8, point)
    await lift(8)
  }

  async function pinch() {
    await land(8, { x: 400, y: 450 })
    await land(9, { x: 500, y: 450 })
    await slide(9, { x: 600, y: 450 })
    await page.settle()
    await lift(8)
    await lift(9)
  }

  const test = (title, steps) => page.test(title, async () => {
    await page.click("Panel")
    await picture()
    await steps()
  })

  await test("fingers swipe and pinch as ever, after a hand has rested while a pen tapped Next", async () => {
    const next = await page.middleOf("Next")
    await land(1, onPlan)
    await penDown(next)
    await penUp(next)
    await lift(1)
    await swipeWithFinger()
    assert.deepEqual(await picture(), unzoomed("Bird, sheet 2 of 3"))
    await swipeWithFinger()
    assert.deepEqual(await picture(), unzoomed("Bird, sheet 3 of 3"))
    await pinch()
    assert.equal((await picture()).zoom, 2)
  })

  await test("a pen swipes while a hand rests", async () => {
    await land(1, onPlan)
    await penDown(swipe[0])
    for (const point of swipe.slice(1)) await penMove(point)
    await penUp(swipe.at(-1))
    const seen = await picture()
    await lift(1)
    assert.deepEqual([seen, await picture()], [unzoomed("Bird, sheet 1 of 3"), unzoomed("Bird, sheet 1 of 3")])
  })
})
