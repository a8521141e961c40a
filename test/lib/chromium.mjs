// Drives the built site in a real Chromium, for what a page test can't do: killing the browser,
// changing its font size, and having scrollbars that take up room.
import { spawn } from "node:child_process"
import { mkdtempSync, readFileSync, rmSync } from "node:fs"
import { createServer } from "node:http"
import { tmpdir } from "node:os"
import { extname, join } from "node:path"
import { setTimeout as sleep } from "node:timers/promises"

const types = { ".html": "text/html", ".js": "text/javascript", ".css": "text/css", ".svg": "image/svg+xml" }

// A path that the site doesn't have gives an empty page, from which to reach the site's storage.
const server = createServer((request, response) => {
  const path = new URL(request.url, "http://site").pathname.replace(/\/$/, "/index.html")
  response.setHeader("content-type", types[extname(path)] ?? "text/html")
  try {
    response.end(readFileSync(join(process.env.SITE, path)))
  } catch {
    response.end("<!doctype html>")
  }
})

await new Promise(resolve => server.listen(0, "127.0.0.1", resolve))
const origin = `http://127.0.0.1:${server.address().port}`

// Runs `steps` with a browser that has never been used, and reports whether they passed.
export async function check(title, steps) {
  const browser = new Browser()
  try {
    await browser.start()
    await steps(browser)
    console.log(`ok: ${title}`)
  } catch (error) {
    console.log(`FAILED: ${title}\n${error.stack}`)
    process.exitCode = 1
  } finally {
    await browser.kill()
    rmSync(browser.profile, { recursive: true, force: true, maxRetries: 10 })
  }
}

server.unref()

// Stet puts a prefix of its own before the slot's key.
export const saveKeyIn = stored => Object.keys(stored).find(key => key.endsWith("/fennec"))

class Browser {
  profile = mkdtempSync(join(tmpdir(), "fennec-"))
  #process
  #session
  #calls = new Map()
  #lastCall = 0

  async start() {
    const program = process.env.CHROME ?? process.env.CHROME_PATH ?? "chromium"
    const flags = ["--headless", "--no-sandbox", "--remote-debugging-pipe", `--user-data-dir=${this.profile}`]
    this.#process = spawn(program, flags, { detached: true, stdio: ["ignore", "ignore", "ignore", "pipe", "pipe"] })
    for (const pipe of this.#process.stdio.slice(3)) pipe.on("error", () => {})

    let unread = ""
    this.#process.stdio[4].setEncoding("utf8").on("data", text => {
      const messages = (unread + text).split("\0")
      unread = messages.pop()
      for (const message of messages.map(JSON.parse)) this.#calls.get(message.id)?.(message)
    })

    this.#session = undefined
    const { targetId } = await this.send("Target.createTarget", { url: "about:blank" })
    this.#session = (await this.send("Target.attachToTarget", { targetId, flatten: true })).sessionId
    await this.send("Page.enable")
    await this.resize(1280, 800)
  }

  // Ends all of its processes at once, as a crash would.
  async kill() {
    if (this.#process.exitCode !== null || this.#process.signalCode !== null) return
    const exit = new Promise(resolve => this.#process.on("exit", resolve))
    process.kill(-this.#process.pid, "SIGKILL")
    await exit
  }

  send(method, params = {}) {
    const id = ++this.#lastCall
    this.#process.stdio[3].write(JSON.stringify({ id, method, params, sessionId: this.#session }) + "\0")
    return new Promise((resolve, reject) => {
      const timer = setTimeout(() => reject(new Error(`no answer to ${method}`)), 60_000)
      this.#calls.set(id, ({ result, error }) => {
        clearTimeout(timer)
        this.#calls.delete(id)
        error ? reject(new Error(`${method}: ${error.message}`)) : resolve(result)
      })
    })
  }

  // Calls a function in the page.
  async run(code, ...args) {
    const expression = `(${code})(...${JSON.stringify(args)})`
    const answer = await this.send("Runtime.evaluate", { expression, awaitPromise: true, returnByValue: true })
    if (answer.exceptionDetails) throw new Error(answer.exceptionDetails.exception.description)
    return answer.result.value
  }

  async until(condition, ...args) {
    for (const deadline = Date.now() + 20_000; Date.now() < deadline; await sleep(25)) {
      if (await this.run(condition, ...args)) return
    }

    throw new Error(`never true: ${condition} of ${JSON.stringify(args)}`)
  }

  async goTo(address) {
    await this.send("Page.navigate", { url: origin + address })
    await this.until(() => document.readyState == "complete")
  }

  async openGame(address = "/") {
    await this.goTo(address)
    await this.until(() => document.querySelector("canvas") != null)
  }

  // Opens the game with this text as its save. A move is made first, to learn the save's whole key.
  async openSave(text) {
    await this.openGame()
    await this.press("Hand-feed")
    await this.sees("takes the beetle")
    await this.goTo("/empty")
    await this.run((key, text) => (localStorage[key] = text), saveKeyIn(await this.stored()), text)
    await this.openGame()
  }

  // All that's in the site's local storage.
  stored() {
    return this.run(() => ({ ...localStorage }))
  }

  // The text of the dialog that's open, or null.
  question() {
    return this.run(() => document.querySelector("dialog")?.innerText ?? null)
  }

  async setFontSize(pixels) {
    await this.send("Page.setFontSizes", { fontSizes: { standard: pixels } })
  }

  async resize(width, height) {
    await this.send("Emulation.setDeviceMetricsOverride", { width, height, deviceScaleFactor: 1, mobile: false })
  }

  async sees(text) {
    await this.until(text => document.body.innerText.includes(text), text)
  }

  // Presses a button by the keyboard, which the page never takes for half of a double click.
  async press(label) {
    await this.until(label => {
      const button = [...document.querySelectorAll("button:enabled")].find(it => it.innerText.trim() == label)
      button?.focus()
      return button != null && document.activeElement == button
    }, label)

    await this.pressKey("Enter", "\r")
  }

  async pressKey(key, text) {
    for (const type of ["keyDown", "keyUp"]) await this.send("Input.dispatchKeyEvent", { type, key, text })
  }

  // Where a place in the pit is in the window. This is worked out apart from the page's own geometry.
  async pixelOf(bearing, cm) {
    const picture = await this.run(() => document.querySelector("canvas").getBoundingClientRect().toJSON())
    const [scale, angle] = [picture.width / 960, (bearing * Math.PI) / 180]
    return {
      x: picture.x + (480 + cm * 1.54 * Math.sin(angle)) * scale,
      y: picture.y + (276 + cm * 1.54 * 0.66 * Math.cos(angle)) * scale,
    }
  }

  async moveMouse(place) {
    await this.send("Input.dispatchMouseEvent", { type: "mouseMoved", ...place })
  }

  async tap(place) {
    await this.send("Input.dispatchTouchEvent", { type: "touchStart", touchPoints: [place] })
    await this.send("Input.dispatchTouchEvent", { type: "touchEnd", touchPoints: [] })
  }

  async bury(bearing, cm) {
    const place = await this.pixelOf(bearing, cm)
    for (const type of ["mousePressed", "mouseReleased"]) {
      await this.send("Input.dispatchMouseEvent", { type, ...place, button: "left", clickCount: 1 })
    }
  }
}
