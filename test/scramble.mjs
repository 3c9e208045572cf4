#!/usr/bin/env node
// Times the slowest scrambles in the built page, which has five seconds to make or refuse each.
import assert from "node:assert/strict"
import { withTab } from "./chromium.mjs"

const rest = ".".repeat(16)
const played = (...parts) => [...parts, ...Array(6 - parts.length).fill(rest)].join("-")
const beats = "x...x...x...x..."

// The first has 256 ways in, by a lap. The next two took the most work of 20,000 drawn jams.
const jams = [
  { groove: played("x..x....x..x...."), habits: "15-15-15-15-15-13", answer: "par 7" },
  {
    groove: played(".x...xxxxxxx.x.x", rest, "xxxxx.x.x.x...xx", rest, rest, ".x.x.x...xxxxxxx"),
    habits: "0-0-9-13-7-7",
    answer: "par 7",
  },
  { groove: played(beats, beats), habits: "0-0-0-0-0-0", answer: "Try an easier scramble." },
  { groove: played(beats), habits: "0-0-0-0-0-0", answer: "Change the groove or the habits." },
]

// Runs in the page.
async function scramble() {
  const par = () => all(".tally dd")[1]?.textContent
  const refusal = () => document.querySelector(".toast")?.textContent
  const began = performance.now()
  await press("Fiendish")
  while (!par() && !refusal()) await sleep(5)
  return { said: refusal() ?? `par ${par()}`, ms: Math.round(performance.now() - began) }
}

await withTab(async tab => {
  await tab.visit("/")
  for (const { groove, habits, answer } of jams) {
    await tab.run(jam => localStorage.setItem("jam", JSON.stringify(jam)), { groove, habits })
    await tab.visit("/")
    for (const label of ["Jam", "Play"]) await tab.press(label)
    const { said, ms } = await tab.run(scramble)
    console.log(`${ms} ms: ${said}`)
    assert.ok(said.includes(answer), `with habits ${habits}, ${groove} gives "${said}"`)
    assert.ok(ms < 5000, `with habits ${habits}, ${groove} takes ${ms} ms`)
  }
})
