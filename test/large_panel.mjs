#!/usr/bin/env node
// The largest panels in a real browser: no setting freezes the page, and every file arrives.
import assert from "node:assert/strict"
import { mkdtempSync, readdirSync, rmSync } from "node:fs"
import { tmpdir } from "node:os"
import { join } from "node:path"
import { setTimeout } from "node:timers/promises"
import { pathToFileURL } from "node:url"
import { withSite } from "./support/chromium.mjs"

await withSite(async start => {
  const page = await start()

  // This is the page's own processor time, which other scripts that run beside it don't add to.
  async function busySeconds() {
    const { metrics } = await page.send("Performance.getMetrics")
    return metrics.find(it => it.name === "TaskDuration").value
  }

  async function enter(settings, mostSeconds) {
    for (const [label, value] of Object.entries(settings)) {
      const before = await busySeconds()
      await page.run((label, value) => {
        const field = document.querySelector(label === "Join" ? "dialog [type=checkbox]" : `[aria-label='${label}']`)
        field[field.type === "checkbox" ? "checked" : "value"] = value
        field.dispatchEvent(new Event("change", { bubbles: true }))
      }, label, value)
      await page.settle()
      const seconds = await busySeconds() - before
      assert.ok(seconds < mostSeconds, `${label} ${value} took ${seconds} s`)
    }
  }

  async function tryJoining(mostSeconds) {
    await enter({ "Join": true }, mostSeconds)
    const [words] = await page.texts(".small-pieces")
    await enter({ "Join": false }, mostSeconds)
    return words
  }

  async function tryExtremes(mostSeconds) {
    await page.click("Panel")
    await enter({ "Tile size": 20, "Width": 3000, "Height": 3000 }, mostSeconds.toRefuse)
    assert.match((await page.texts("dialog .alert"))[0], /too many pieces/)
    await enter({ "Height": 50, "Width": 700 }, mostSeconds.toShow)
    await enter({ "Height": 480, "Showing": 1, "Shift right": 1 }, mostSeconds.toShow)
    await tryJoining(mostSeconds.toShow)
    await enter({ "Showing": 0, "Tile size": 120, "Width": 3000, "Height": 3000 }, mostSeconds.toShow)
    await tryJoining(mostSeconds.toShow)
    assert.ok((await page.texts(".sheet .piece")).length > 600)
    await page.click("Close")
  }

  await page.send("Performance.enable", { timeDomain: "threadTicks" })
  await tryExtremes({ toRefuse: 1, toShow: 3 })

  // Exactly a thousand squares take 12 sheets, which is more files than a browser takes at once.
  await page.click("Half turn")
  await page.click("Panel")
  await enter({ "Width": 800, "Height": 500, "Shift down": 10, "Tile size": 20 }, 3)
  const folder = mkdtempSync(join(tmpdir(), "creatures-"))
  try {
    await page.send("Page.setDownloadBehavior", { behavior: "allow", downloadPath: folder })
    await page.click("Download all")
    const names = () => readdirSync(folder).filter(name => name.endsWith(".svg"))
    for (let i = 0; i < 600 && names().length < 13; i++) await setTimeout(100)
    assert.equal(names().length, 13)

    let cuts = 0
    for (const name of names()) {
      const url = pathToFileURL(join(folder, name)).href
      await page.send("Page.navigate", { url })
      await page.until(it => decodeURI(location.href) === decodeURI(it) && document.readyState === "complete", url)
      assert.deepEqual(await page.texts("parsererror"), [])
      cuts += (await page.texts("#cut path")).length
    }
    assert.equal(cuts, 1000)
  } finally {
    rmSync(folder, { recursive: true, force: true })
  }

  // Squares whose sides are zigzags, with 4,000 points to an outline.
  await page.load()
  await page.run(() => {
    const key = Object.keys(localStorage).find(it => it.endsWith("/design"))
    const { tiling, first, second } = JSON.parse(localStorage[key])
    const zigzag = left => Array.from({ length: 2001 }, (_, y) => ({ x: left + y % 2 * 300, y }))
    tiling.paths[1] = zigzag(2000)
    tiling.paths[3] = zigzag(0).reverse()
    localStorage[key] = JSON.stringify({ tiling, first, second })
  })
  await page.load()
  assert.ok(await page.run(() => document.querySelector(".tiles .body").getAttribute("d").length) > 40_000)
  await tryExtremes({ toRefuse: 3, toShow: 3 })

  // Small pieces lie along the top and the bottom of a full panel.
  await page.click("Panel")
  await enter({ "Height": 2881 }, 3)
  assert.match(await tryJoining(3), /^[1-9]\d* pieces were joined/)

  async function reshape(change) {
    const [key, text] = await page.run(() => Object.entries(localStorage).find(it => it[0].endsWith("/design")))
    const { tiling, first, second } = JSON.parse(text)
    change(tiling.paths)
    await page.run((key, text) => localStorage.setItem(key, text), key, JSON.stringify({ tiling, first, second }))
    await page.load()
    await page.click("Panel")
  }

  // One creature is so thin that even its whole tiles are small.
  await reshape(paths => paths[1].slice(1, -1).forEach(point => point.x -= 1600))
  await enter({ "Width": 720, "Height": 480, "Shift right": 10, "Tile size": 20 }, 3)
  assert.match(await tryJoining(3), /^456 pieces were joined/)

  // The panel lies across long teeth, so that nearly every piece is a sliver.
  await reshape(paths => paths[1].forEach(point => point.x += point.y % 2 * 1200))
  await enter({ "Width": 50, "Height": 140, "Shift right": -150, "Tile size": 300 }, 3)
  assert.match(await tryJoining(3), /^467 pieces were joined/)
})
