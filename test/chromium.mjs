// Opens the built site in Chromium, for the scripts beside this file. To run one by itself:
//
//     stet build && SITE=site/tmp/site test/sound.mjs
import { spawn } from "node:child_process"
import { once } from "node:events"
import { mkdtemp, readFile, rm } from "node:fs/promises"
import { createServer } from "node:http"
import { tmpdir } from "node:os"
import { extname, join } from "node:path"

const types = { ".html": "text/html", ".js": "text/javascript", ".svg": "image/svg+xml" }

export async function serve(request, response) {
  const path = new URL(request.url, "http://site").pathname.replace(/^\/$/, "/index.html")
  const body = await readFile(join(process.env.SITE, path)).catch(() => null)
  response.writeHead(body ? 200 : 404, { "content-type": types[extname(path)] ?? "text/css" })
  response.end(body)
}

// Speaks the DevTools protocol, whose messages each end in a zero byte. `errors` collects whatever
// the page throws or logs as an error.
function connect(chromium, errors) {
  const waiting = new Map()
  let lastId = 0
  let unread = ""
  chromium.stdio[4].setEncoding("utf8").on("data", chunk => {
    const messages = chunk.split("\0")
    messages[0] = unread + messages[0]
    unread = messages.pop()
    for (const message of messages.map(text => JSON.parse(text))) {
      waiting.get(message.id)?.(message)
      if (message.method === "Runtime.exceptionThrown" || message.params?.type === "error") {
        errors.push(message.params)
      }
    }
  })

  return async (method, params, sessionId) => {
    const id = ++lastId
    chromium.stdio[3].write(JSON.stringify({ id, method, params, sessionId }) + "\0")
    const reply = await new Promise(resolve => waiting.set(id, resolve))
    if (reply.error) throw new Error(`${method}: ${reply.error.message}`)
    return reply.result
  }
}

// Every page gets these as globals, before its own script runs.
function addHelpers() {
  window.all = (selector, parent = document) => [...parent.querySelectorAll(selector)]
  window.sleep = ms => new Promise(resolve => setTimeout(resolve, ms))
  window.nextFrames = async count => {
    for (let i = 0; i < count; i++) await new Promise(requestAnimationFrame)
  }

  // Presses a button, and waits for any pass to land.
  window.press = async label => {
    all("button").find(it => (it.ariaLabel ?? it.textContent.trim()) === label).click()
    do await nextFrames(2)
    while (document.querySelector(".flight"))
  }
}

async function openTab(call, origin) {
  const { targetId } = await call("Target.createTarget", { url: "about:blank" })
  const { sessionId } = await call("Target.attachToTarget", { targetId, flatten: true })
  const tab = {
    send: (method, params) => call(method, params, sessionId),
    beforeLoad: code =>
      tab.send("Page.addScriptToEvaluateOnNewDocument", { source: `(${code})()` }),
    press: label => tab.run(label => press(label), label),

    // Runs a function in the page. Its arguments and its result cross as JSON.
    async run(code, ...args) {
      const expression = `(${code})(...${JSON.stringify(args)})`
      const options = { expression, awaitPromise: true, returnByValue: true, userGesture: true }
      const { result, exceptionDetails } = await tab.send("Runtime.evaluate", options)
      if (exceptionDetails) throw new Error(exceptionDetails.exception.description)
      return result.value
    },

    async visit(address) {
      await tab.send("Page.navigate", { url: origin + address })
      await tab.run(async () => {
        while (!document.querySelector(".seat")) await sleep(20)
      })
    },
  }

  await tab.send("Page.enable")
  await tab.send("Runtime.enable")
  await tab.beforeLoad(addHelpers)
  return tab
}

// `steps` gets the tab, and a site whose `serve` it can replace.
export async function withTab(steps) {
  const site = { serve }
  const server = createServer((...exchange) => site.serve(...exchange)).listen(0, "127.0.0.1")
  const profile = await mkdtemp(join(tmpdir(), "chromium-"))
  const flags = ["--headless", "--remote-debugging-pipe", `--user-data-dir=${profile}`]
  if (process.env.STET_NO_BROWSER_SANDBOX) flags.push("--no-sandbox")
  const chromium = spawn(process.env.CHROME_PATH ?? "chromium", flags, {
    stdio: ["ignore", "ignore", "ignore", "pipe", "pipe"],
    timeout: 300_000,
  })

  const errors = []
  const call = connect(chromium, errors)
  const closed = once(chromium, "close")
  try {
    const origin = `http://127.0.0.1:${server.address().port}`
    const tested = openTab(call, origin).then(tab => steps(tab, site))
    await Promise.race([tested, closed.then(() => errors.push("Chromium ended or timed out"))])
    if (errors.length > 0) throw new Error(JSON.stringify(errors, null, 2))
  } finally {
    chromium.kill()
    await closed
    server.close()
    await rm(profile, { recursive: true, force: true, maxRetries: 10 })
  }
}

// The address of a homemade puzzle, from its parts in a circle's notation.
export function puzzleAddress(start, target, tempo) {
  return `/?puzzle=${start.join("-")}_${target.join("-")}_${tempo}`.replaceAll(".", "o")
}

// Chromium renders the page's sound into `audio`, and not to a device. Its clock moves only when
// the page calls `advanceTo`, so a busy machine makes no difference to what's recorded.
export function recordSound() {
  window.AudioContext = class extends OfflineAudioContext {
    outputLatency = 0

    constructor() {
      super(2, 60 * 48_000, 48_000)
      window.audio = this
    }

    async resume() {
      this.isSwitchedOn = true
    }

    async advanceTo(time) {
      if (!this.isSwitchedOn) throw new Error("the page never resumed its sound")
      const arrived = this.suspend(time)
      this.renderMore()
      await arrived
      await nextFrames(2)
    }

    renderMore() {
      if (this.rendered) super.resume()
      return (this.rendered ??= this.startRendering())
    }
  }
}
