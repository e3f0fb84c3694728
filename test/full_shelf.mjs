#!/usr/bin/env node
// The shelf in a browser whose storage is really full, and that's really killed.
import assert from "node:assert/strict"
import { setTimeout } from "node:timers/promises"
import { withSite } from "./support/chromium.mjs"

await withSite(async start => {
  let page = await start()
  const shelved = () => page.texts(".shelf .open")

  async function open(title) {
    await page.run(it => [...document.querySelectorAll(".shelf .open")].find(b => b.textContent === it).click(), title)
    await page.settle()
  }

  for (const each of ["Heron", "Crane"]) {
    await page.rename(each)
    await page.click("Bird & Fish")
  }

  // Copies of a shelved design take nearly all of the room, and filler takes the rest.
  const copies = await page.run(() => {
    const key = Object.keys(localStorage).find(it => it.includes("shelf/") && localStorage[it].includes("Heron"))
    const orderKey = Object.keys(localStorage).find(it => it.endsWith("shelf-order"))
    const order = JSON.parse(localStorage[orderKey])
    let count = 0
    try {
      for (;; count++) {
        order.push(`${key.slice(key.indexOf("shelf/"))}-${count}`)
        localStorage.setItem(orderKey, JSON.stringify(order))
        localStorage.setItem(`${key}-${count}`, localStorage[key].replace("Heron", count))
      }
    } catch {}
    localStorage.removeItem(`${key}-${--count}`)
    return count
  })

  await page.load()
  await page.click("Slide")
  await page.rename("Stork")
  await page.click("Bird & Fish")
  assert.equal((await shelved()).length, copies + 3)

  // Moving a design to the front takes no room.
  await open("Heron & Fish")
  await page.fillStorage()
  await open("Crane & Fish")
  assert.deepEqual((await shelved()).slice(0, 2), ["Heron & Fish", "Stork & Night"])

  await page.rename("Egret")
  await page.click("Slide")
  assert.match((await page.texts("dialog"))[0], /no room to keep Egret & Fish/)
  await page.click("Leave it open")
  assert.equal(await page.firstName(), "Egret")
  await page.click("Slide")
  await page.click("Go on without it")
  assert.equal(await page.firstName(), "Day")

  await page.rename("Wren")
  await page.click("Flip")
  const before = await shelved()
  assert.equal(before[0], "Wren & Night")

  // A browser can take a minute to write localStorage, so only the page's own copy is on disk.
  await setTimeout(5000)
  await page.kill()
  page = await start()
  await page.until(count => document.querySelectorAll(".shelf .open").length === count, before.length)
  assert.deepEqual(await shelved(), before)
})
