// Plays the built site in a Chromium that can be killed, put to sleep or asked for its tabs, which a page
// test's browser can't.
import { spawn } from "node:child_process"
import { once } from "node:events"
import { mkdtempSync, readFile, rmSync } from "node:fs"
import { createServer } from "node:http"
import { tmpdir } from "node:os"
import { extname, join } from "node:path"
import { setTimeout as sleep } from "node:timers/promises"
import { isDeepStrictEqual } from "node:util"

const types = { ".html": "text/html", ".js": "text/javascript", ".css": "text/css", ".svg": "image/svg+xml" }

const server = createServer((request, response) => {
  const path = request.url.split("?")[0].replace(/\/$/, "/index.html")
  readFile(join(process.env.SITE, path), (error, body) => {
    response.writeHead(error ? 404 : 200, { "content-type": types[extname(path)] ?? "text/plain" }).end(body)
  })
})
await once(server.listen(0, "127.0.0.1").unref(), "listening")

// The page's clock starts on Monday 1 March 2027 at 09:00, as a page test's does.
const set_clock = `{
  const real = Date.now
  Date.now = () => real() + ${Date.UTC(2027, 2, 1, 9) - Date.now()} + Number(sessionStorage.slept ?? 0)
}`

// With "&slow" in its address, the page's database is busy until `is_busy` is set to false.
const slow_disk = `if (location.search.includes("&slow")) {
  const open = indexedDB.open
  window.is_busy = true
  indexedDB.open = (name, version) => {
    indexedDB.open = open
    indexedDB.open(name).onsuccess = ({ target: { result: database } }) => {
      const stores = database.objectStoreNames
      const store = database.transaction(stores, "readwrite").objectStore(stores[0])
      const spin = () => is_busy ? store.count().onsuccess = spin : database.close()
      spin()
    }

    return indexedDB.open(name, version)
  }
}`

// Ctrl's bit among a click's modifiers.
const ctrl = 2

// One tab, in a browser whose profile outlasts its crashes.
export class Browser {
  #profile = mkdtempSync(join(tmpdir(), "recipe-card-"))
  #process
  #session
  #replies = []

  static async open(address) {
    const browser = new Browser()
    process.on("exit", () => {
      browser.#kill()
      rmSync(browser.#profile, { recursive: true, force: true, maxRetries: 5 })
    })

    await browser.#start(address)
    return browser
  }

  // Kills every process of the browser at once, and starts it again on this address. How much of the last
  // minute's local storage had reached the disk is a matter of timing. At worst, none had.
  async crash(address, { is_worst = false } = {}) {
    this.#kill()
    await once(this.#process, "close")
    if (is_worst) rmSync(join(this.#profile, "Default/Local Storage"), { recursive: true, force: true })
    await this.#start(address)
  }

  // While a device sleeps, its clock goes on and its timers don't.
  sleep_for(hours) {
    return this.run(`sessionStorage.slept = Number(sessionStorage.slept ?? 0) + ${hours * 3_600_000}`)
  }

  async visit(address) {
    await this.run("window.is_leaving = true")
    await this.#send("Page.navigate", { url: `http://127.0.0.1:${server.address().port}${address}` })
    const is_drawn = "!window.is_leaving && document.getElementById('word') !== null"
    await expect_soon(() => this.run(is_drawn).catch(() => false), true)
  }

  async run(expression) {
    const reply = await this.#send("Runtime.evaluate", { expression, awaitPromise: true, returnByValue: true })
    if (reply.exceptionDetails) throw new Error(`${reply.result.description}, in ${expression}`)
    return reply.result.value
  }

  texts(selector) {
    return this.run(`[...document.querySelectorAll("${selector}")].map(it => it.textContent)`)
  }

  async write(word) {
    await this.run("document.getElementById('word').select()")
    await this.#send("Input.insertText", { text: word })
    await this.press("Paste it in")
  }

  async press(label) {
    const controls = `[...document.querySelectorAll("button, a strong")]`
    const control = `${controls}.find(it => (it.ariaLabel ?? it.textContent) === "${label}")`
    await expect_soon(() => this.run(`${control} !== undefined`), true)
    await this.run(`${control}.click()`)
  }

  // A real click, since a script's can't open a tab.
  async click_with_ctrl(selector) {
    const element = `document.querySelector("${selector}")`
    await expect_soon(() => this.run(`${element} !== null`), true)
    const box = await this.run(`${element}.getBoundingClientRect().toJSON()`)
    const click = { x: box.x + box.width / 2, y: box.y + box.height / 2, button: "left", clickCount: 1, modifiers: ctrl }
    for (const type of ["mousePressed", "mouseReleased"]) await this.#send("Input.dispatchMouseEvent", { type, ...click })
  }

  // The addresses of all the browser's tabs on the site, sorted.
  async addresses() {
    const { targetInfos } = await this.#send("Target.getTargets")
    const urls = targetInfos.filter(it => it.url.startsWith("http:")).map(it => new URL(it.url))
    return urls.map(url => url.pathname + url.search).sort()
  }

  async #start(address) {
    const flags = ["--headless", "--no-sandbox", "--remote-debugging-pipe", `--user-data-dir=${this.#profile}`]
    this.#process = spawn(process.env.CHROME ?? process.env.CHROME_PATH ?? "chromium", flags, {
      detached: true,
      env: { ...process.env, TZ: "UTC", TMPDIR: this.#profile },
      stdio: ["ignore", "ignore", "ignore", "pipe", "pipe"],
    })

    let unfinished = ""
    this.#process.stdio[3].on("error", () => {})
    this.#process.stdio[4].on("error", () => {}).setEncoding("utf8").on("data", text => {
      const messages = (unfinished + text).split("\0")
      unfinished = messages.pop()
      for (const message of messages.map(it => JSON.parse(it))) this.#replies[message.id]?.(message)
    })

    this.#session = undefined
    const { targetId } = await this.#send("Target.createTarget", { url: "about:blank" })
    this.#session = (await this.#send("Target.attachToTarget", { targetId, flatten: true })).sessionId
    await this.#send("Page.enable")
    await this.#send("Page.addScriptToEvaluateOnNewDocument", { source: set_clock + slow_disk })
    await this.visit(address)
  }

  #kill() {
    if (this.#process.exitCode === null && this.#process.signalCode === null) {
      process.kill(-this.#process.pid, "SIGKILL")
    }
  }

  #send(method, params = {}) {
    return new Promise((resolve, reject) => {
      const id = this.#replies.length
      this.#replies.push(reply => reply.error ? reject(new Error(reply.error.message)) : resolve(reply.result))
      this.#process.stdio[3].write(JSON.stringify({ id, method, params, sessionId: this.#session }) + "\0")
    })
  }
}

// Fails unless a reading comes to be as expected. The time allows for a busy machine.
export async function expect_soon(read, expected) {
  const deadline = Date.now() + 20_000
  for (let found; !isDeepStrictEqual(found = await read(), expected); await sleep(50)) {
    if (Date.now() > deadline) {
      throw new Error(`expected ${JSON.stringify(expected)}, but found ${JSON.stringify(found)}`)
    }
  }
}
