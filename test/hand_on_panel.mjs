#!/usr/bin/env node
// A pen, and a hand that rests on Panel's picture.
import assert from "node:assert/strict"
import { setTimeout } from "node:timers/promises"
import { withSite } from "./support/chromium.mjs"
import { penAndTouches } from "./support/pen.mjs"
import { pixel } from "./support/points.mjs"

const onPlan = pixel(600, 600)
const swipe = [550, 450, 350, 250].map(x => pixel(x, 450))

await withSite(async start => {
  const page = await start()
  const { penDown, penMove, penUp, land, slide, lift, restingHand } = penAndTouches(page)

  // Which sheet shows, and where it is in its frame once it has stopped moving.
  async function picture() {
    await page.settle()
    return await page.run(async () => {
      await Promise.allSettled(document.getAnimations().map(it => it.finished))
      const [frame, paper] = [".zoomable-frame", ".paper"].map(it => document.querySelector(it).getBoundingClientRect())
      return {
        title: document.querySelector("[aria-label=Showing]").selectedOptions[0].text,
        zoom: Math.round(paper.width / frame.width * 10) / 10,
        shift: { x: Math.abs(Math.round(paper.x - frame.x)), y: Math.abs(Math.round(paper.y - frame.y)) },
      }
    })
  }

  const unzoomed = title => ({ title, zoom: 1, shift: pixel(0, 0) })

  async function swipeWithFinger() {
    await land(8, swipe[0])
    for (const point of swipe.slice(1)) await slide(8, point)
    await lift(8)
  }

  async function pinch() {
    await land(8, pixel(400, 450))
    await land(9, pixel(500, 450))
    await slide(9, pixel(600, 450))
    await page.settle()
    await lift(8)
    await lift(9)
  }

  const test = (title, steps) => page.test(title, async () => {
    await page.click("Panel")
    await picture()
    await steps()
  })

  await test("fingers swipe and pinch as ever, after a hand has rested while a pen tapped Next", async () => {
    const next = await page.middleOf("Next")
    await land(1, onPlan)
    await penDown(next)
    await penUp(next)
    await lift(1)
    await swipeWithFinger()
    assert.deepEqual(await picture(), unzoomed("Bird, sheet 2 of 3"))
    await swipeWithFinger()
    assert.deepEqual(await picture(), unzoomed("Bird, sheet 3 of 3"))
    await pinch()
    assert.equal((await picture()).zoom, 2)
  })

  await test("a pen swipes while a hand rests", async () => {
    await land(1, onPlan)
    await penDown(swipe[0])
    for (const point of swipe.slice(1)) await penMove(point)
    await penUp(swipe.at(-1))
    const seen = await picture()
    await lift(1)
    assert.deepEqual([seen, await picture()], [unzoomed("Bird, sheet 1 of 3"), unzoomed("Bird, sheet 1 of 3")])
  })

  await test("a swipe that a hand had begun is dropped when a pen lands", async () => {
    await land(1, swipe[0])
    for (const point of swipe.slice(1)) await slide(1, point)
    await page.settle()
    await penDown(onPlan)
    await penUp(onPlan)
    assert.deepEqual(await picture(), unzoomed("Plan"))
    await lift(1)
    assert.deepEqual(await picture(), unzoomed("Plan"))
  })

  await test("a hand is forgotten even if what it landed on has gone", async () => {
    await land(1, onPlan)
    await page.click("Next")
    await penDown(onPlan)
    await penUp(onPlan)
    await lift(1)
    await swipeWithFinger()
    assert.deepEqual(await picture(), unzoomed("Bird, sheet 2 of 3"))
  })

  // Returns the picture after a stroke of the pen, after a finger's swipe, and after a pinch.
  async function picturesAfter(stroke, isZoomed, spots) {
    await page.run(() => document.querySelector("dialog footer .end").click())
    await page.click("Panel")
    await picture()
    if (isZoomed) await page.run(() => document.querySelector("dialog [aria-label='Zoom in']").click())
    await picture()

    // A drag ends at rest, or the picture would coast by how fast this machine is.
    const seen = []
    const steps = [
      () => penDown(stroke[0]),
      ...stroke.slice(1).map(point => () => penMove(point)),
      () => setTimeout(200).then(() => penUp(stroke.at(-1))),
      async () => seen.push(await picture()),
    ]
    const moments = spots ? restingHand(spots, steps.length - 1) : []
    for (const [i, step] of steps.entries()) {
      for (const happen of moments[i] ?? []) await happen()
      await step()
    }

    for (const gesture of isZoomed ? [pinch] : [swipeWithFinger, pinch]) {
      await gesture()
      seen.push(await picture())
    }
    return seen
  }

  for (const isZoomed of [false, true]) {
    for (const deed of ["swipe", "tap on Next"]) {
      await test(`${isZoomed ? "zoomed" : "unzoomed"}, a pen's ${deed} is the same wherever and whenever a hand rests`, async () => {
        const next = await page.middleOf("Next")
        const stroke = deed === "swipe" ? swipe : [next]
        const spots = [onPlan, swipe[0], pixel(100, 800), pixel(700, 300), next, pixel(1000, 700)]
        const alone = await picturesAfter(stroke, isZoomed)
        for (let i = 0; i < 6; i++) assert.deepEqual(await picturesAfter(stroke, isZoomed, spots), alone)
      })
    }
  }
})
