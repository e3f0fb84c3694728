#!/usr/bin/env node
// Undo goes back 200 steps and no farther. A page test would take minutes over so many.
import assert from "node:assert/strict"
import { withSite } from "./support/chromium.mjs"

await withSite(async start => {
  const page = await start()
  const dayShare = async () => (await page.texts(".share"))[0]
  const canUndo = () => page.run(() => !document.querySelector("[aria-label=Undo]").matches(":disabled, [aria-disabled=true]"))

  async function pressWithCtrl(key) {
    for (const type of ["keyDown", "keyUp"]) await page.send("Input.dispatchKeyEvent", { type, key, modifiers: 2 })
    await page.settle()
  }

  await page.click("Half turn")
  await page.draw([868, 500], [888, 430], [948, 500])
  await pressWithCtrl("z")
  assert.equal(await dayShare(), "50.0%")
  await pressWithCtrl("y")
  assert.equal(await dayShare(), "53.5%")

  // Most of the time would go on copying every eye to every tile, so the copies are left out.
  await page.run(() => document.querySelectorAll(".tiles use").forEach(it => it.removeAttribute("href")))
  await page.click("Eye")
  for (let i = 0; i < 205; i++) await page.draw([853 + i % 15 * 10, 525 + Math.floor(i / 15) * 10])
  for (let i = 0; i < 200; i++) {
    assert.ok(await canUndo())
    await page.click("Undo")
  }

  // An eye is four circles.
  assert.ok(!await canUndo())
  assert.equal((await page.texts(".tiles .details.first path")).length, 5 * 4)
  assert.equal(await dayShare(), "53.5%")
})
