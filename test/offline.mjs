#!/usr/bin/env node
// Loses the connection once the built page has loaded. The worker's script is fetched only when it's
// first needed, and the simulated browser doesn't fetch it at all.
import assert from "node:assert/strict"
import { serve, withTab } from "./chromium.mjs"

// Runs in the page. It gives an element's text once that begins with `opening`, or after five seconds.
async function textOnce(selector, opening) {
  const text = () => document.querySelector(selector).textContent
  const deadline = performance.now() + 5000
  while (!text().startsWith(opening) && performance.now() < deadline) await sleep(20)
  return text()
}

await withTab(async tab => {
  await tab.visit("/?groove=habanera")
  await tab.send("Network.enable")
  const conditions = { offline: true, latency: 0, downloadThroughput: -1, uploadThroughput: -1 }
  await tab.send("Network.emulateNetworkConditions", conditions)

  await tab.press("Hint")
  const advice = await tab.run(textOnce, ".tally [role=status]", "Hint:")
  assert.equal(advice, "Hint: You're 3 passes away. Begin with Cleo.")

  for (const label of ["Jam", "Fiendish"]) await tab.press(label)
  assert.equal(await tab.run(textOnce, ".brief h2", "Homemade"), "Homemade")
  assert.equal(await tab.run(() => all(".tally dd")[1].textContent), "7")
})

// Runs in the page.
function puzzleShown() {
  const texts = selector => all(selector).map(it => it.textContent)
  return { link: location.search, figures: texts(".tally dd"), seats: texts(".seat .sr-only") }
}

// The server takes each request and doesn't reply, while the browser thinks that it's online.
await withTab(async (tab, site) => {
  const held = []
  async function openHabanera() {
    site.serve = serve
    await tab.visit("/?groove=habanera")
    site.serve = (...exchange) => held.push(exchange)
  }

  await openHabanera()
  for (const [passes, giver] of [[3, "Cleo"], [2, "Bo"]]) {
    await tab.press("Hint")
    const advice = await tab.run(textOnce, ".tally [role=status]", "Hint:")
    assert.equal(advice, `Hint: You're ${passes} passes away. Begin with ${giver}.`)
    await tab.press(`Pass from ${giver}`)
  }

  await openHabanera()
  const target = ({ seats }) => seats.map(about => about.match(/Should play [^.]*/)[0])
  const habanera = target(await tab.run(puzzleShown))
  for (const label of ["Jam", "Easy"]) await tab.press(label)
  assert.equal(await tab.run(textOnce, ".brief h2", "Homemade"), "Homemade")
  await tab.press("Pass from Ada")
  const shown = await tab.run(puzzleShown)
  assert.deepEqual(shown.figures.slice(0, 2), ["1", "3"])
  assert.deepEqual(target(shown), habanera)

  site.serve = serve
  for (const exchange of held) await serve(...exchange)
  await tab.run(() => sleep(1500))
  assert.deepEqual(await tab.run(puzzleShown), shown)
})
