#!/usr/bin/env node
// Saving the open design in a browser whose storage is really full.
import assert from "node:assert/strict"
import { setTimeout } from "node:timers/promises"
import { withSite } from "./support/chromium.mjs"
import { beak, pixel } from "./support/points.mjs"

await withSite(async start => {
  const page = await start()
  const saysUnsaved = () => page.run(() => /isn’t saved|couldn.t be saved/.test(document.body.innerText))

  async function remove(title) {
    await page.click(`Remove ${title}`)
    await page.click("Remove")
  }

  async function makeRoomForBeak() {
    await page.rename("Heron")
    await page.click("Half turn")
    await page.fillStorage()
    await page.draw(...beak)
    await page.click("Slide")
    await page.click("Leave it open")
    await remove("Heron & Fish")
  }

  await page.test("making room saves the open design", async () => {
    await makeRoomForBeak()
    assert.ok(!await saysUnsaved())
    await page.load()
    assert.equal(await page.firstShare(), "53.5%")
  })

  await page.test("making room adds nothing to Undo", async () => {
    await makeRoomForBeak()
    await page.click("Undo")
    assert.equal(await page.firstShare(), "50.0%")
  })

  await page.test("the design is saved by the removal that leaves enough room", async () => {
    await page.rename("Heron")
    await page.click("Slide")
    await page.rename("Wren")
    await page.click("Half turn")
    await page.fillStorage()
    await page.click("Line")
    for (let y = 520; y < 680; y += 8) await page.draw(pixel(850, y), pixel(1000, y))
    await remove("Wren & Night")
    assert.ok(await saysUnsaved())
    await remove("Heron & Fish")
    assert.ok(!await saysUnsaved())
    await page.load()
    assert.equal(await page.firstMarkCount(), 20)
  })

  await page.test("the page says that the design isn't saved until it is, whatever is dismissed", async () => {
    await page.click("Half turn")
    assert.ok(!await saysUnsaved())
    await page.fillStorage()
    await page.click("Eye")
    await page.draw(pixel(880, 550))
    await page.run(() => {
      for (const button of document.querySelectorAll("button")) {
        if ((button.ariaLabel ?? button.textContent) === "Dismiss") button.click()
      }
    })
    await page.click("Edge")
    await page.draw(...beak)
    assert.ok(await saysUnsaved())

    await page.run(() => localStorage.removeItem("filler"))
    await page.click("Eye")
    await page.draw(pixel(980, 550))
    assert.ok(!await saysUnsaved())
    await page.load()

    assert.deepEqual([await page.firstShare(), await page.firstMarkCount()], ["53.5%", 8])
  })

  await page.test("another tab's design isn't saved over, even by one that would fit in its place", async () => {
    await page.click("Half turn")

    // A tab doesn't hear of its own writes.
    await page.run(() => {
      const key = Object.keys(localStorage).find(it => it.endsWith("/design"))
      localStorage[key] = localStorage[key].replace("Day", "Sandhill crane")
    })
    await page.fillStorage()
    await page.rename("Wren")
    await page.settle()
    assert.equal(await page.firstName(), "Wren")
    assert.deepEqual(await page.texts(".shelf .open"), [])
    assert.deepEqual(await page.texts(".unsaved"), [
      "This browser has no room to keep both this design and the one that it has. This one isn’t saved, so keep a copy.",
    ])

    await page.load()
    assert.equal(await page.firstName(), "Sandhill crane")
    assert.deepEqual(await page.texts(".unsaved"), [])
  })

  await page.test("the sign stays in view as a phone's page is scrolled", async () => {
    await page.fillStorage()
    await page.rename("Heron")
    await page.resize(375, 667)
    for (const down of [0, 150, 300]) {
      const [sign, tray] = await page.run(y => {
        scrollTo({ top: y, behavior: "instant" })
        return [".unsaved", ".view-tray"].map(it => document.querySelector(it).getBoundingClientRect().toJSON())
      }, down)
      assert.ok(sign.top >= 0 && sign.bottom <= 667 && sign.right <= tray.left)
    }
    await page.resize(1328, 1000)
  })

  // These come last, since they leave their tabs open.
  await page.test("with room, the sign doesn't show even for a moment as another tab saves", async () => {
    await page.run(() => new MutationObserver(() => {
      if (document.querySelector(".unsaved")) window.hasShown = true
    }).observe(document.body, { childList: true, subtree: true }))
    const goBack = await page.newTab()
    await page.rename("Wren")
    await goBack()
    await page.until(() => document.querySelector(".portrait input:not([type=color])").value === "Wren")
    assert.ok(!await page.run(() => window.hasShown))
  })

  await page.test("three tabs that all want the room lose no design", async () => {
    await page.rename("Heron")
    await page.click("Half turn")
    const visits = [await page.newTab(), await page.newTab(), await page.newTab()]
    const names = ["Egret", "Crane", "Stork"]
    await page.fillStorage()
    const filled = await page.run(() => localStorage.filler.length)
    for (const [i, visit] of visits.entries()) {
      await visit()

      // Each tab has its own copy of the storage, which takes a moment to catch up.
      await page.until(size => localStorage.filler?.length === size, filled)
      await page.rename(names[i])
      assert.ok(await saysUnsaved())
    }

    await page.newTab()
    await remove("Heron & Fish")
    await setTimeout(4000)
    const found = await page.texts(".shelf .open")
    const kept = await page.firstName()
    assert.ok(names.includes(kept))
    for (const visit of visits) {
      await visit()
      const name = await page.firstName()
      assert.equal(await saysUnsaved(), name !== kept)
      found.push(`${name} & Night`)
    }
    for (const name of names) assert.ok(found.includes(`${name} & Night`), `${name} was lost`)
  })
})
