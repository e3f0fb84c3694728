#!/usr/bin/env node
// Saving the open design in a browser whose storage is really full.
import assert from "node:assert/strict"
import { withSite } from "./support/chromium.mjs"

const beak = [[868, 500], [888, 430], [948, 500]]

await withSite(async start => {
  const page = await start()
  const dayShare = async () => (await page.texts(".share"))[0]
  const dayMarks = async () => (await page.texts(".tiles .details.first path")).length
  const saysUnsaved = () => page.run(() => /isn’t saved|couldn.t be saved/.test(document.body.innerText))

  async function remove(title) {
    await page.click(`Remove ${title}`)
    await page.click("Remove")
  }

  async function makeRoomForBeak() {
    await page.rename("Heron")
    await page.click("Half turn")
    await page.fillStorage()
    await page.draw(...beak)
    await page.click("Slide")
    await page.click("Leave it open")
    await remove("Heron & Fish")
  }

  await page.test("making room saves the open design", async () => {
    await makeRoomForBeak()
    assert.ok(!await saysUnsaved())
    await page.load()
    assert.equal(await dayShare(), "53.5%")
  })

  await page.test("making room adds nothing to Undo", async () => {
    await makeRoomForBeak()
    await page.click("Undo")
    assert.equal(await dayShare(), "50.0%")
  })

  await page.test("the design is saved by the removal that leaves enough room", async () => {
    await page.rename("Heron")
    await page.click("Slide")
    await page.rename("Wren")
    await page.click("Half turn")
    await page.fillStorage()
    await page.click("Line")
    for (let y = 520; y < 680; y += 8) await page.draw([850, y], [1000, y])
    await remove("Wren & Night")
    assert.ok(await saysUnsaved())
    await remove("Heron & Fish")
    assert.ok(!await saysUnsaved())
    await page.load()
    assert.equal(await dayMarks(), 20)
  })

  await page.test("the page says that the design isn't saved until it is, whatever is dismissed", async () => {
    await page.click("Half turn")
    assert.ok(!await saysUnsaved())
    await page.fillStorage()
    await page.click("Eye")
    await page.draw([880, 550])
    await page.run(() => {
      for (const button of document.querySelectorAll("button")) {
        if ((button.ariaLabel ?? button.textContent) === "Dismiss") button.click()
      }
    })
    await page.click("Edge")
    await page.draw(...beak)
    assert.ok(await saysUnsaved())

    await page.run(() => localStorage.removeItem("filler"))
    await page.click("Eye")
    await page.draw([980, 550])
    assert.ok(!await saysUnsaved())
    await page.load()

    // An eye is four circles.
    assert.deepEqual([await dayShare(), await dayMarks()], ["53.5%", 8])
  })
})
