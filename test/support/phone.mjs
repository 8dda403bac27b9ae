// The built site on a 360×640 phone, in Chromium. Unlike the page tests' fingers, this one goes
// through the browser's own gestures, which count quick taps and turn a slow one into a long press.
import { spawn } from "node:child_process"
import { once } from "node:events"
import { mkdtempSync, readFileSync, rmSync } from "node:fs"
import { createServer } from "node:http"
import { tmpdir } from "node:os"
import { extname, join } from "node:path"
import { setTimeout as sleep } from "node:timers/promises"

const types = { ".html": "text/html", ".js": "text/javascript", ".svg": "image/svg+xml" }

async function serve(folder) {
  const server = createServer((request, response) => {
    const file = join(folder, request.url === "/" ? "index.html" : request.url)
    try {
      const body = readFileSync(file)
      response.writeHead(200, { "content-type": types[extname(file)] ?? "text/plain" }).end(body)
    } catch {
      response.writeHead(404).end()
    }
  })
  await once(server.listen(0, "127.0.0.1"), "listening")
  return server
}

// Starts Chromium, and speaks the DevTools protocol to it through a pipe.
function launch(profile) {
  const child = spawn(
    process.env.CHROME_PATH ?? process.env.CHROME ?? "chromium",
    ["--headless", "--no-sandbox", "--remote-debugging-pipe", `--user-data-dir=${profile}`],
    { stdio: ["ignore", "ignore", "ignore", "pipe", "pipe"] },
  )
  const waiting = []
  let unread = ""
  child.stdio[4].setEncoding("utf8").on("data", text => {
    const messages = (unread + text).split("\0")
    unread = messages.pop()
    for (const { id, result, error } of messages.map(message => JSON.parse(message))) {
      if (error) waiting[id]?.reject(new Error(error.message))
      else waiting[id]?.resolve(result)
    }
  })
  const send = (method, params, sessionId) => new Promise((resolve, reject) => {
    const id = waiting.push({ resolve, reject }) - 1
    child.stdio[3].write(JSON.stringify({ id, method, params, sessionId }) + "\0")
  })
  return { child, send }
}

class Phone {
  lifts = 0

  constructor(call) { this.call = call }

  resize(width, height) {
    const screen = { width, height, deviceScaleFactor: 1, mobile: true }
    return this.call("Emulation.setDeviceMetricsOverride", screen)
  }

  async open(address) {
    await this.resize(360, 640)
    await this.call("Emulation.setTouchEmulationEnabled", { enabled: true })
    await this.call("Page.navigate", { url: address })
    await this.until(() => document.querySelector(".tile") !== null)
    await this.read(() => {
      window.lifts = 0
      for (const end of ["pointerup", "pointercancel"]) addEventListener(end, () => lifts++, true)
    })
    await this.call("Emulation.setEmitTouchEventsForMouse", { enabled: true, configuration: "mobile" })
    await this.settle()
  }

  // Runs a function in the page.
  async read(code, ...values) {
    const expression = `(${code})(...${JSON.stringify(values)})`
    const { result, exceptionDetails } =
      await this.call("Runtime.evaluate", { expression, returnByValue: true })
    if (exceptionDetails) throw new Error(result.description)
    return result.value
  }

  async until(code, ...values) {
    for (let tries = 0; !(await this.read(code, ...values)); tries++) {
      if (tries === 600) throw new Error(`this never came true: ${code}`)
      await sleep(50)
    }
  }

  // Waits until the page has heard every lift of the finger, and no tile is sliding.
  async settle() {
    await this.until(lifts => window.lifts === lifts, this.lifts)
    await sleep(100)
    await this.until(() => [...document.querySelectorAll(".tile")].every(tile => !tile.getAnimations().length))
    this.time = undefined
  }

  // A space is Enter.
  async type(keys) {
    for (const key of [...keys].map(key => key === " " ? "Enter" : key)) {
      for (const type of ["keyDown", "keyUp"]) await this.call("Input.dispatchKeyEvent", { type, key })
    }
    await this.settle()
  }

  // The middle of the button whose label or text begins with this.
  at(name) {
    return this.read(name => {
      const buttons = [...document.querySelectorAll("button")]
      const box = buttons.find(it => (it.ariaLabel ?? it.innerText).startsWith(name)).getBoundingClientRect()
      return { x: box.x + box.width / 2, y: box.y + box.height / 2 }
    }, name)
  }

  // The word on the board, with a dot for each gap.
  word() {
    return this.read(() => [...document.querySelectorAll(".gap, .laid")]
      .map((_, slot) => document.querySelector(`[data-slot="${slot}"]`)?.textContent ?? ".")
      .join(""))
  }

  // Each event has the time that was meant for it, so that a busy machine can't slow a double tap.
  // The emulation doesn't answer these calls, so `settle` counts the lifts instead.
  finger(type, { x, y }) {
    this.time ??= Date.now()
    if (type === "mouseReleased") this.lifts++
    const event = { type, x, y, button: "left", clickCount: 1, timestamp: this.time / 1000 }
    this.call("Input.dispatchMouseEvent", event).catch(() => {})
  }

  async pause(ms) {
    this.time = (this.time ?? Date.now()) + ms
    await sleep(ms)
  }

  // Clicks with a button of a real mouse, which the page tests can't do with the middle one.
  async click({ x, y }, button) {
    await this.call("Emulation.setEmitTouchEventsForMouse", { enabled: false })
    this.lifts++
    for (const type of ["mousePressed", "mouseReleased"]) {
      await this.call("Input.dispatchMouseEvent", { type, x, y, button, clickCount: 1 })
    }
  }

  // Touches each point in turn. `apart` runs from lifting the finger to the next touch.
  async tap(points, { rest = 40, apart = 150, slip = 0 } = {}) {
    for (const point of points) {
      const end = { x: point.x + slip, y: point.y }
      this.finger("mousePressed", point)
      await this.pause(rest / 2)
      if (slip) this.finger("mouseMoved", end)
      await this.pause(rest / 2)
      this.finger("mouseReleased", end)
      await this.pause(apart)
    }
  }
}

// Runs each test on a fresh night 1, in a browser that has saved nothing.
export async function run(tests) {
  const profile = mkdtempSync(join(tmpdir(), "phone-"))
  const server = await serve(process.env.SITE)
  const { child, send } = launch(profile)
  try {
    for (const [title, steps] of Object.entries(tests)) {
      const { browserContextId } = await send("Target.createBrowserContext")
      const { targetId } = await send("Target.createTarget", { url: "about:blank", browserContextId })
      const { sessionId } = await send("Target.attachToTarget", { targetId, flatten: true })
      const phone = new Phone((method, params) => send(method, params, sessionId))
      await phone.open(`http://127.0.0.1:${server.address().port}/`)
      await steps(phone).catch(error => {
        console.error(`failed: ${title}\n${error.message}`)
        process.exitCode = 1
      })
      await send("Target.disposeBrowserContext", { browserContextId })
    }
  } finally {
    send("Browser.close").catch(() => {})
    await once(child, "exit")
    server.close()
    rmSync(profile, { recursive: true, force: true, maxRetries: 10 })
  }
}
