// Opens the built site in Chromium, for what a page test can't do, such as hold a pen.
import { spawn } from "node:child_process"
import { once } from "node:events"
import { mkdtempSync, readFileSync, rmSync } from "node:fs"
import { createServer } from "node:http"
import { tmpdir } from "node:os"
import { extname, join } from "node:path"

const types = { ".html": "text/html", ".js": "text/javascript", ".css": "text/css" }

// Calls `work` with a function that starts Chromium. It has the same profile each time.
export async function withSite(work) {
  const server = createServer((request, response) => {
    const path = request.url === "/" ? "/index.html" : request.url
    try {
      const body = readFileSync(join(process.env.SITE, path))
      response.writeHead(200, { "content-type": types[extname(path)] ?? "text/plain" }).end(body)
    } catch {
      response.writeHead(404).end()
    }
  }).listen(0, "127.0.0.1")
  await once(server, "listening")
  const profile = mkdtempSync(join(tmpdir(), "creatures-"))
  const started = []
  try {
    await work(async () => {
      started.push(new Browser(profile))
      return await started.at(-1).open(`http://127.0.0.1:${server.address().port}/`)
    })
  } finally {
    for (const browser of started) await browser.kill()
    server.close()
    rmSync(profile, { recursive: true, force: true, maxRetries: 10 })
  }
}

class Browser {
  #replies = new Map()
  #nextId = 1
  #process
  #exit
  #session
  #url

  constructor(profile) {
    const flags = ["--headless", "--remote-debugging-pipe", `--user-data-dir=${profile}`]

    // Chromium has no sandbox for root.
    if (process.getuid() === 0) flags.push("--no-sandbox")
    this.#process = spawn(process.env.CHROME_PATH ?? "chromium", flags, {
      stdio: ["ignore", "ignore", "ignore", "pipe", "pipe"],
      detached: true,
    })
    this.#exit = once(this.#process, "exit")
    let unread = ""
    this.#process.stdio[4].setEncoding("utf8").on("error", () => {}).on("data", chunk => {
      const messages = (unread + chunk).split("\0")
      unread = messages.pop()
      for (const message of messages.map(JSON.parse)) this.#replies.get(message.id)?.(message)
    })
  }

  async send(method, params = {}) {
    const id = this.#nextId++
    this.#process.stdio[3].write(JSON.stringify({ id, method, params, sessionId: this.#session }) + "\0")
    const reply = await new Promise(resolve => this.#replies.set(id, resolve))
    if (reply.error) throw new Error(`${method}: ${reply.error.message}`)
    return reply.result
  }

  async open(url) {
    this.#url = url
    const { targetId } = await this.send("Target.createTarget", { url: "about:blank" })
    this.#session = (await this.send("Target.attachToTarget", { targetId, flatten: true })).sessionId
    await this.send("Emulation.setTouchEmulationEnabled", { enabled: true, maxTouchPoints: 10 })

    // The stage is then 1000 pixels square, and a pixel is 10 units.
    await this.resize(1328, 1000)
    await this.load()
    return this
  }

  // Opens another tab, and goes to it. The result is a function that goes back to the one it left.
  async newTab() {
    const left = this.#session
    this.#session = undefined
    await this.open(this.#url)
    return async () => {
      this.#session = left
      await this.send("Page.bringToFront")
    }
  }

  async resize(width, height) {
    await this.send("Emulation.setDeviceMetricsOverride", { width, height, deviceScaleFactor: 1, mobile: false })
  }

  async load() {
    await this.send("Page.navigate", { url: this.#url })
    await this.until(() => document.querySelector("#stage") !== null)
    await this.settle()
  }

  // Loads the page as on a first visit.
  async reset() {
    await this.send("Storage.clearDataForOrigin", { origin: new URL(this.#url).origin, storageTypes: "all" })
    await this.load()
  }

  // Runs a function in the page.
  async run(code, ...args) {
    const expression = `(${code})(...${JSON.stringify(args)})`
    const reply = await this.send("Runtime.evaluate", { expression, returnByValue: true, awaitPromise: true })
    if (reply.exceptionDetails) throw new Error(reply.exceptionDetails.exception.description)
    return reply.result.value
  }

  async until(condition, ...args) {
    const deadline = Date.now() + 120_000
    while (!(await this.run(condition, ...args))) {
      if (Date.now() > deadline) throw new Error(`it never came true that ${condition}`)
      await new Promise(resolve => setTimeout(resolve, 20))
    }
  }

  settle() {
    return this.run(() => new Promise(done => requestAnimationFrame(() => requestAnimationFrame(done))))
  }

  texts(selector) {
    return this.run(it => [...document.querySelectorAll(it)].map(found => found.textContent.trim()), selector)
  }

  // The pixel in the middle of the button that has this label.
  middleOf(label) {
    return this.run(wanted => {
      const box = [...document.querySelectorAll("button")]
        .find(button => (button.ariaLabel ?? button.textContent.trim()) === wanted)
        .getBoundingClientRect()
      return { x: box.x + box.width / 2, y: box.y + box.height / 2 }
    }, label)
  }

  // One event of the mouse, such as "mousePressed". `details` may name another button, or a key.
  mouse(type, point, details = {}) {
    return this.send("Input.dispatchMouseEvent", { type, ...point, button: "left", clickCount: 1, ...details })
  }

  async click(label) {
    await this.draw(await this.middleOf(label))
  }

  // Drags the mouse through some points.
  async draw(...points) {
    await this.mouse("mousePressed", points[0])
    for (const point of points.slice(1)) await this.mouse("mouseMoved", point)
    await this.mouse("mouseReleased", points.at(-1))
    await this.settle()
  }

  viewBox() {
    return this.run(() => document.querySelector("#stage").getAttribute("viewBox"))
  }

  async firstShare() {
    return (await this.texts(".share"))[0]
  }

  // An eye is four of these.
  async firstMarkCount() {
    return (await this.texts(".tiles .details.first path")).length
  }

  firstName() {
    return this.run(() => document.querySelector("[aria-label='Name of the first creature']").value)
  }

  async rename(text) {
    await this.run(() => document.querySelector("[aria-label='Name of the first creature']").select())
    await this.send("Input.insertText", { text })
  }

  // Takes all of the room that's left in the storage.
  fillStorage() {
    return this.run(() => {
      for (let size = 1 << 23; size >= 1; size >>= 1) {
        try {
          localStorage.setItem("filler", (localStorage.filler ?? "") + "x".repeat(size))
        } catch {}
      }
    })
  }

  // Runs one of a script's tests, as on a first visit. If it fails, the others still run.
  async test(title, steps) {
    await this.reset()
    try {
      await steps()
    } catch (error) {
      console.error(`failed: "${title}"\n${error.message}`)
      process.exitCode = 1
    }
  }

  // Kills every process of this browser at once, as a crash would.
  async kill() {
    if (this.#process.exitCode === null && this.#process.signalCode === null) {
      process.kill(-this.#process.pid, "SIGKILL")
    }
    await this.#exit
  }
}
