#!/usr/bin/env node
// Checks that each pass is seen to set off. A flight's animation runs once, from when it's added to the
// page, and the simulated browser can't tell a new flight from an old one that has been redrawn.
import assert from "node:assert/strict"
import { withTab } from "./chromium.mjs"

// Runs in the page. It presses a button, and says whether a flight began, without waiting for it.
async function setsOff(label) {
  const earlier = document.querySelector(".flight")
  let hasBegun = false
  const observer = new MutationObserver(() => {
    hasBegun ||= all(".flight").some(flight => flight !== earlier)
  })

  observer.observe(document.querySelector(".traffic"), { childList: true, subtree: true })
  document.querySelector(`[aria-label="${label}"]`).click()
  await nextFrames(2)
  observer.disconnect()
  return hasBegun
}

// Each drummer follows each other, and themselves, before the earlier pass has landed.
const names = ["Ada", "Bo", "Cleo", "Dev", "Esi", "Finn"]
const givers = names.flatMap(first => names.flatMap(second => [first, second]))

await withTab(async tab => {
  await tab.visit("/?groove=samba")
  for (const scene of ["puzzle", "jam"]) {
    if (scene === "jam") await tab.press("Jam")
    for (const [turn, giver] of givers.entries()) {
      const problem = `in the ${scene}, ${giver}'s pass doesn't set off after ${givers[turn - 1]}'s`
      assert.ok(await tab.run(setsOff, `Pass from ${giver}`), problem)
    }
  }
})
