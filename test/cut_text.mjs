#!/usr/bin/env node
// A kept text that ends in half an emoji. A page test can't store one, since it isn't UTF-8.
import assert from "node:assert/strict"
import { withSite } from "./support/chromium.mjs"

await withSite(async start => {
  const page = await start()
  await page.click("Slide")
  await page.run(() => {
    const key = Object.keys(localStorage).find(it => it.endsWith("/design"))
    localStorage.setItem(key, '{"first":{"name":"\ud83d')
  })

  await page.load()
  await page.click("Flip")
  await page.load()
  assert.deepEqual(await page.texts(".choices [aria-pressed=true]"), ["Flip"])
  assert.equal((await page.texts(".unread .alert")).length, 1)
})
