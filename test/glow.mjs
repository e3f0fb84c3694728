#!/usr/bin/env node
// The colors on the screen, which depend on the style sheet and on how Chromium applies it.
import assert from "node:assert/strict"
import { withSite } from "./support/chromium.mjs"
import { beak, pixel } from "./support/points.mjs"

const [gold, day, night] = [[255, 201, 51], [246, 227, 189], [35, 128, 143]]

await withSite(async start => {
  const page = await start()

  // Holds the page's animations this long after their start, however slow the machine is.
  const holdAt = milliseconds => page.run(time => {
    for (const animation of document.getAnimations()) {
      animation.pause()
      animation.currentTime = time
    }
  }, milliseconds)

  // Leaves a picture of the window's pixels in the page, under this name.
  async function takePicture(name) {
    const { data } = await page.send("Page.captureScreenshot")
    await page.run(async (name, png) => {
      const bitmap = await createImageBitmap(new Blob([Uint8Array.from(atob(png), it => it.charCodeAt(0))]))
      const pen = new OffscreenCanvas(bitmap.width, bitmap.height).getContext("2d")
      pen.drawImage(bitmap, 0, 0)
      window[name] = pen.getImageData(0, 0, bitmap.width, bitmap.height)
    }, name, data)
  }

  async function expectColor(wanted, tolerance, pixels) {
    await takePicture("picture")
    for (const { x, y } of pixels) {
      const found = await page.run((x, y) => [...picture.data.subarray((y * picture.width + x) * 4).slice(0, 3)], x, y)
      assert.ok(found.every((part, i) => Math.abs(part - wanted[i]) <= tolerance), `(${x}, ${y}) is ${found}, and not ${wanted}`)
    }
  }

  // A tenth of the creature's color shows through the glow.
  async function expectGlow(pixels, colorAfter) {
    await holdAt(100)
    await expectColor(gold, 30, pixels)
    await holdAt(2000)
    await expectColor(colorAfter, 1, pixels)
  }

  async function test(title, steps) {
    await page.test(title, async () => {
      await page.send("Animation.setPlaybackRate", { playbackRate: 0 })
      await page.click("Half turn")
      await steps()
    })
  }

  for (const value of ["light", "dark"]) {
    await page.send("Emulation.setEmulatedMedia", { features: [{ name: "prefers-color-scheme", value }] })
    await test(`every beak glows gold and then fades, in ${value} mode`, async () => {
      await page.draw(...beak)
      await expectGlow([pixel(895, 480), pixel(495, 480), pixel(895, 880), pixel(761, 520), pixel(1161, 520)], day)
    })
  }

  await test("the ground that a pull gains glows", async () => {
    await page.click("Pull")
    await page.draw(pixel(928, 500), pixel(928, 450))
    await expectGlow([pixel(928, 480), pixel(528, 480)], day)
  })

  await test("the ground that Night gains glows, after an earlier glow has faded", async () => {
    await page.draw(pixel(868, 700), pixel(888, 770), pixel(948, 700))
    await holdAt(2000)
    await page.draw(pixel(868, 500), pixel(888, 570), pixel(948, 500))
    await expectGlow([pixel(895, 520), pixel(495, 520)], night)
  })

  await test("all of the ground in view that changes color glows, even from a tile that's out of view", async () => {
    await page.run(() => document.querySelector("#stage").dispatchEvent(new WheelEvent("wheel", { deltaY: 250 })))
    for (const stroke of [
      [pixel(868, 250), pixel(900, 70), pixel(948, 250)],
      [pixel(850, 250), pixel(900, 290), pixel(970, 250)],
    ]) {
      await holdAt(2000)
      await takePicture("before")
      await page.draw(...stroke)
      await holdAt(100)
      await takePicture("during")
      await holdAt(2000)
      await takePicture("after")
      const { changed, unlit } = await page.run((gold, day, night) => {
        const counts = { changed: 0, unlit: 0 }
        for (let at = 0; at < before.data.length; at += 4) {
          // The bar beside the stage has the same colors.
          if (at / 4 % before.width < 328) continue
          const is = (picture, color, tolerance = 0) => color.every((part, i) => Math.abs(picture.data[at + i] - part) <= tolerance)
          if (is(before, day) && is(after, night) || is(before, night) && is(after, day)) {
            counts.changed++
            if (!is(during, gold, 30)) counts.unlit++
          }
        }
        return counts
      }, gold, day, night)
      assert.ok(changed > 10_000)
      assert.equal(unlit, 0)
    }
  })

  // A copy that <use> makes has no ancestors for a selector to match, and so can miss a style.
  async function expectCopiesToLookAsWritten() {
    await holdAt(100)
    await takePicture("copied")
    await page.run(() => {
      for (let use; use = document.querySelector("use");) {
        const group = document.createElementNS(use.namespaceURI, "g")
        for (const { name, value } of use.attributes) group.setAttribute(name, value)
        group.append(document.querySelector(use.getAttribute("href")).cloneNode(true))
        use.replaceWith(group)
      }
    })
    await takePicture("written")
    assert.equal(await page.run(() => copied.data.filter((part, i) => Math.abs(part - written.data[i]) > 40).length), 0)
  }

  for (const [when, steps] of Object.entries({
    "after a stroke": () => page.draw(...beak),
    "during a stroke": async () => {
      await page.mouse("mousePressed", beak[0])
      await page.mouse("mouseMoved", beak[1])
    },
    "on a poster": () => page.click("Poster"),
    "on a plan": () => page.click("Panel"),
    "on a sheet": () => page.click("Panel").then(() => page.click("Next")),
  })) {
    await test(`${when}, whatever is repeated looks as it would if it were written out`, async () => {
      await steps()
      await page.settle()
      await expectCopiesToLookAsWritten()
      await page.mouse("mouseReleased", pixel(0, 0))
    })
  }
})
