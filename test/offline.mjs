#!/usr/bin/env node
// Loses the connection once the built page has loaded. The worker's script is fetched only when it's
// first needed, and the simulated browser doesn't fetch it at all.
import assert from "node:assert/strict"
import { withTab } from "./chromium.mjs"

// Runs in the page. It gives an element's text once that begins with `opening`, or after a long wait.
async function textOnce(selector, opening) {
  const text = () => document.querySelector(selector).textContent
  for (let tries = 0; tries < 400 && !text().startsWith(opening); tries++) await sleep(50)
  return text()
}

await withTab(async tab => {
  await tab.visit("/?groove=habanera")
  await tab.send("Network.enable")
  const conditions = { offline: true, latency: 0, downloadThroughput: -1, uploadThroughput: -1 }
  await tab.send("Network.emulateNetworkConditions", conditions)

  await tab.press("Hint")
  const advice = await tab.run(textOnce, ".tally [role=status]", "Hint:")
  assert.equal(advice, "Hint: You're 3 passes away. Begin with Cleo.")

  for (const label of ["Jam", "Fiendish"]) await tab.press(label)
  assert.equal(await tab.run(textOnce, ".brief h2", "Homemade"), "Homemade")
  assert.equal(await tab.run(() => all(".tally dd")[1].textContent), "7")
})
