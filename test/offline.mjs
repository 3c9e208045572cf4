#!/usr/bin/env node
// Spoils the connection in each way, once the built page has loaded. The worker's script is fetched
// only when it's first needed, and the simulated browser doesn't fetch it at all.
import assert from "node:assert/strict"
import { recordSound, serve, withTab } from "./chromium.mjs"

const script = { "content-type": "text/javascript" }

// What the server does with a request. In all but the first, the browser thinks that it's online.
const faults = {
  "is known to be lost": serve,
  "never replies": () => {},
  "stops partway through a reply": (_, response) => response.writeHead(200, script).write("//"),
  "is reset": request => request.socket.destroy(),
  "gives an error": (_, response) => response.writeHead(503).end(),
  "gives an empty script": (_, response) => response.writeHead(200, script).end(),
  "gives a hotel's sign-in page": (_, response) =>
    response.writeHead(200, { "content-type": "text/html" }).end("<h1>Sign in</h1>"),
}

// Runs in the page. It gives an element's text once that begins with `opening`, or after five seconds.
async function textOnce(selector, opening) {
  const text = () => document.querySelector(selector).textContent
  const deadline = performance.now() + 5000
  while (!text().startsWith(opening) && performance.now() < deadline) await sleep(20)
  return text()
}

// Runs in the page.
function puzzleShown() {
  const texts = selector => all(selector).map(it => it.textContent)
  return { link: location.search, figures: texts(".tally dd"), seats: texts(".seat .sr-only") }
}

// Opens Habanera, and then spoils the connection. Returns a function that mends it, and answers the
// requests that are still waiting.
async function openWith(fault, tab, site) {
  const conditions = { latency: 0, downloadThroughput: -1, uploadThroughput: -1 }
  const setOffline = offline =>
    tab.send("Network.emulateNetworkConditions", { offline, ...conditions })
  await tab.visit("/?groove=habanera")
  await setOffline(fault === serve)
  const exchanges = []
  site.serve = async (...exchange) => {
    await fault(...exchange)
    exchanges.push(exchange)
  }

  return async () => {
    await setOffline(false)
    site.serve = serve
    for (const [request, response] of exchanges) {
      if (response.headersSent) response.end()
      else await serve(request, response)
    }
  }
}

async function expectHints(tab) {
  async function hint() {
    await tab.press("Hint")
    return tab.run(textOnce, ".tally [role=status]", "Hint:")
  }

  assert.equal(await hint(), "Hint: You're 3 passes away. Begin with Cleo.")
  await tab.press("Pass from Cleo")
  assert.equal(await hint(), "Hint: You're 2 passes away. Begin with Bo.")
}

// It makes one pass in the new puzzle, which a second scramble would take away.
async function expectScramble(tab, label, par) {
  const target = ({ seats }) => seats.map(about => about.match(/Should play [^.]*/)[0])
  const habanera = target(await tab.run(puzzleShown))
  for (const button of ["Jam", label]) await tab.press(button)
  assert.equal(await tab.run(textOnce, ".brief h2", "Homemade"), "Homemade")
  await tab.press("Pass from Ada")
  const shown = await tab.run(puzzleShown)
  assert.deepEqual(shown.figures.slice(0, 2), ["1", par])
  assert.deepEqual(target(shown), habanera)
}

const scrambles = [["Fiendish", "7"], ["Easy", "3"], ["Tricky", "5"]]

await withTab(async (tab, site) => {
  // A real speaker's latency would change the dots a moment after a pass has landed.
  await tab.beforeLoad(recordSound)
  await tab.send("Network.enable")
  for (const [turn, [name, fault]] of Object.entries(faults).entries()) {
    console.log(`If the connection ${name}:`)
    for (const request of [expectHints, tab => expectScramble(tab, ...scrambles[turn % 3])]) {
      const mend = await openWith(fault, tab, site)
      await request(tab)

      // Nothing happens a second time when the connection comes back.
      const shown = await tab.run(puzzleShown)
      await mend()
      await tab.run(() => sleep(700))
      assert.deepEqual(await tab.run(puzzleShown), shown)
    }
  }
})
