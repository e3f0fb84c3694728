#!/usr/bin/env node
// Undo goes back 200 steps and no farther. A page test would take minutes over so many.
import assert from "node:assert/strict"
import { withSite } from "./support/chromium.mjs"
import { at, beak } from "./support/points.mjs"

await withSite(async start => {
  const page = await start()
  const canUndo = () => page.run(() => !document.querySelector("[aria-label=Undo]").matches(":disabled, [aria-disabled=true]"))

  async function pressWithCtrl(key) {
    for (const type of ["keyDown", "keyUp"]) await page.send("Input.dispatchKeyEvent", { type, key, modifiers: 2 })
    await page.settle()
  }

  await page.click("Half turn")
  await page.draw(...beak)
  await pressWithCtrl("z")
  assert.equal(await page.firstShare(), "50.0%")
  await pressWithCtrl("y")
  assert.equal(await page.firstShare(), "53.5%")

  // Most of the time would go on copying every eye to every tile, so the copies are left out.
  await page.run(() => document.querySelectorAll(".tiles use").forEach(it => it.removeAttribute("href")))
  await page.click("Eye")
  for (let i = 0; i < 205; i++) await page.draw(at(250 + i % 15 * 100, 250 + Math.floor(i / 15) * 100))
  for (let i = 0; i < 200; i++) {
    assert.ok(await canUndo())
    await page.click("Undo")
  }

  assert.ok(!await canUndo())
  assert.equal(await page.firstMarkCount(), 5 * 4)
  assert.equal(await page.firstShare(), "53.5%")
})
