// Drives an ordinary Chromium. Unlike a page test's tab, it has the back/forward cache, and gives
// each site's visits processes of their own.
import assert from "node:assert/strict"
import { spawn } from "node:child_process"
import { mkdtempSync, readFileSync, rmSync } from "node:fs"
import { createServer } from "node:http"
import { tmpdir } from "node:os"
import { extname, join } from "node:path"
import { setTimeout as sleep } from "node:timers/promises"
import { isDeepStrictEqual } from "node:util"

const types = { ".html": "text/html", ".js": "text/javascript", ".css": "text/css", ".svg": "image/svg+xml" }

// Serves the built site. To a browser, `elsewhere` is a page of another site.
export async function serve(folder) {
  const server = createServer((request, response) => {
    const path = new URL(request.url, "http://site").pathname
    const file = path === "/" ? "/index.html" : path
    try {
      const body = path === "/elsewhere.html" ? "<p>Elsewhere" : readFileSync(join(folder, file))
      response.writeHead(200, { "content-type": types[extname(file)] ?? "text/plain" }).end(body)
    } catch {
      response.writeHead(404).end()
    }
  })

  await new Promise(listening => server.listen(0, "127.0.0.1", listening))
  server.unref()
  const { port } = server.address()
  return {
    game: `http://127.0.0.1:${port}/`,
    icon: `http://127.0.0.1:${port}/icon.svg`,
    elsewhere: `http://localhost:${port}/elsewhere.html`,
  }
}

export async function withBrowser(work) {
  const profile = mkdtempSync(join(tmpdir(), "chromium-"))
  const program = process.env.CHROME_PATH ?? process.env.CHROME ?? "chromium"
  const flags = ["--headless", "--no-sandbox", "--remote-debugging-pipe", "--mute-audio", "--window-size=800,640"]
  const child = spawn(program, [...flags, `--user-data-dir=${profile}`], {
    stdio: ["ignore", "ignore", "ignore", "pipe", "pipe"],
  })

  const exited = new Promise(resolve => child.on("exit", resolve))
  const browser = new Browser(child.stdio[3], child.stdio[4])
  try {
    return await work(browser)
  } finally {
    browser.send("Browser.close").catch(() => child.kill())
    await exited
    rmSync(profile, { recursive: true, force: true, maxRetries: 10 })
  }
}

// Asks again until the answer is truthy. A page that's between documents can't answer at all.
export async function until(what, ask, patience = 30_000) {
  for (const deadline = Date.now() + patience; Date.now() < deadline; await sleep(20)) {
    const answer = await ask().catch(() => false)
    if (answer) return answer
  }

  throw new Error(`gave up waiting for ${what}`)
}

// A write to local storage takes a moment to reach another process, and longer behind large ones.
export async function expectSoon(ask, expected, message) {
  await until("the answer", async () => isDeepStrictEqual(await ask(), expected), 10_000).catch(() => {})
  assert.deepEqual(await ask(), expected, message)
}

class Browser {
  #replies = new Map()
  #count = 0

  constructor(input, output) {
    this.input = input
    let unread = ""
    output.setEncoding("utf8").on("data", text => {
      const messages = (unread + text).split("\0")
      unread = messages.pop()
      for (const message of messages.map(each => JSON.parse(each))) this.#replies.get(message.id ?? message.method)?.(message)
    })
  }

  send(method, params = {}, sessionId) {
    const id = ++this.#count
    this.input.write(JSON.stringify({ id, method, params, sessionId }) + "\0")
    return new Promise((resolve, reject) => {
      setTimeout(() => reject(new Error(`${method} got no answer`)), 30_000).unref()
      this.#replies.set(id, ({ result, error }) => error ? reject(new Error(`${method}: ${error.message}`)) : resolve(result))
    })
  }

  next(event) { return new Promise(resolve => this.#replies.set(event, resolve)) }

  async newTab() {
    return this.attach((await this.send("Target.createTarget", { url: "about:blank", newWindow: true })).targetId)
  }

  async attach(targetId) {
    const { sessionId } = await this.send("Target.attachToTarget", { targetId, flatten: true })
    const tab = new Tab(this, targetId, sessionId)
    await tab.send("Page.enable")
    await tab.send("Page.addScriptToEvaluateOnNewDocument", { source: `(${prepare})()`, runImmediately: true })
    return tab
  }
}

// This runs in each page. It hurries the slides, and notes each time that the page is shown.
function prepare() {
  const request = requestAnimationFrame
  window.requestAnimationFrame = show => request(time => show(time * 30))
  addEventListener("pageshow", event => window.showing = { id: Math.random(), isCached: event.persisted })
}

class Tab {
  constructor(browser, targetId, sessionId) { Object.assign(this, { browser, targetId, sessionId }) }

  send(method, params) { return this.browser.send(method, params, this.sessionId) }

  // Runs a function in the page.
  async run(code, ...args) {
    const expression = `(${code})(...${JSON.stringify(args)})`
    const reply = await this.send("Runtime.evaluate", { expression, returnByValue: true, awaitPromise: true, userGesture: true })
    if (reply.exceptionDetails) throw new Error(reply.exceptionDetails.exception.description)
    return reply.result.value
  }

  // Each of these gives whether the page came out of the back/forward cache.
  enter(url) { return this.#arrive("Page.navigate", { url, transitionType: "typed" }) }
  reload() { return this.#arrive("Page.reload") }
  async go(steps) {
    const { currentIndex, entries } = await this.history()
    return this.#arrive("Page.navigateToHistoryEntry", { entryId: entries[currentIndex + steps].id })
  }

  // Crashes the page's process, and then reloads it.
  async crash() {
    const crashed = this.browser.next("Inspector.targetCrashed")
    this.send("Page.crash").catch(() => {})
    await crashed
    await this.send("Page.reload")
  }

  history() { return until("the history", () => this.send("Page.getNavigationHistory")) }

  async #arrive(method, params) {
    const before = await this.run(() => window.showing?.id)
    await this.send(method, params)
    const showing = await until("the next page", () => this.run(id => window.showing?.id !== id && window.showing, before))
    return showing.isCached
  }

  // The new tab starts with a copy of this one's session storage, as it does after Duplicate.
  async duplicate(url) {
    const targets = async () => (await this.browser.send("Target.getTargets")).targetInfos.filter(each => each.type === "page")
    const known = (await targets()).map(each => each.targetId)
    await this.run(address => { open(address, "_blank", "popup,width=800,height=640").opener = null }, url)
    const opened = await until("the new tab", async () => (await targets()).find(each => !known.includes(each.targetId)))
    return this.browser.attach(opened.targetId)
  }

  async press(key, code, text) {
    await this.send("Input.dispatchKeyEvent", { type: "keyDown", key, windowsVirtualKeyCode: code, text })
    await this.send("Input.dispatchKeyEvent", { type: "keyUp", key, windowsVirtualKeyCode: code })
  }

  // Presses the button or the choice that begins with these words.
  click(words) {
    return until(words, () => this.run(start => {
      const control = [...document.querySelectorAll("button, label")]
        .find(each => (each.ariaLabel ?? each.textContent).startsWith(start))
      control?.click()
      return Boolean(control)
    }, words))
  }

  // Leaves no room in "sessionStorage" or "localStorage". Each piece is written once, since other
  // processes hear of a later write only after all of these.
  fill(area) {
    return this.run(name => {
      for (let power = 22; power >= 0; power--) {
        try {
          window[name].setItem(String.fromCharCode(65 + power), "x".repeat(2 ** power - 1))
        } catch {}
      }
    }, area)
  }

  texts(selector) {
    return this.run(wanted => [...document.querySelectorAll(wanted)].map(each => each.textContent), selector)
  }
}
