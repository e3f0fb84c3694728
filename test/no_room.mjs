#!/usr/bin/env node
// Saving the open design in a browser whose storage is really full.
import assert from "node:assert/strict"
import { withSite } from "./support/chromium.mjs"

const beak = [[868, 500], [888, 430], [948, 500]]

await withSite(async start => {
  const page = await start()
  const dayShare = async () => (await page.texts(".share"))[0]
  const dayMarks = async () => (await page.texts(".tiles .details.first path")).length

  async function remove(title) {
    await page.click(`Remove ${title}`)
    await page.click("Remove")
  }

  async function makeRoomForBeak() {
    await page.rename("Heron")
    await page.click("Half turn")
    await page.fillStorage()
    await page.draw(...beak)
    await page.click("Slide")
    await page.click("Leave it open")
    await remove("Heron & Fish")
  }

  await page.test("making room saves the open design", async () => {
    await makeRoomForBeak()
    await page.load()
    assert.equal(await dayShare(), "53.5%")
  })

  await page.test("making room adds nothing to Undo", async () => {
    await makeRoomForBeak()
    await page.click("Undo")
    assert.equal(await dayShare(), "50.0%")
  })

  await page.test("the design is saved by the removal that leaves enough room", async () => {
    await page.rename("Heron")
    await page.click("Slide")
    await page.rename("Wren")
    await page.click("Half turn")
    await page.fillStorage()
    await page.click("Line")
    for (let y = 520; y < 680; y += 8) await page.draw([850, y], [1000, y])
    await remove("Wren & Night")
    await remove("Heron & Fish")
    await page.load()
    assert.equal(await dayMarks(), 20)
  })
})
