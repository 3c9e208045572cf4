#!/usr/bin/env node
// Records the samples that the built page sends to the loudspeakers, works out from those alone who
// struck at each step, and compares that with the dots.
import assert from "node:assert/strict"
import { puzzleAddress, recordSound, withTab } from "./chromium.mjs"

const rate = 48_000
const countIn = 0.1

// At this tempo a step is a whole number of samples, so each stroke on an instrument is the same.
const tempo = 150
const stepSeconds = 0.2

// The range of each instrument's loudest pitch, in hertz, and the side that its drummer sits on.
const drummers = [
  { name: "Ada", pitch: [50, 90], side: 0 },
  { name: "Bo", pitch: [180, 205], side: 1 },
  { name: "Cleo", pitch: [5000, 24_000], side: 1 },
  { name: "Dev", pitch: [215, 235], side: 0 },
  { name: "Esi", pitch: [1150, 2400], side: -1 },
  { name: "Finn", pitch: [575, 600], side: -1 },
]

// Ada's pass silences Bo and changes Cleo. All six begin on the first step, which is the loudest.
const start = ["x..x..x.", "x.x..x..", "xx..x...", "x......x", "x...x...", "x.x....."]
const target = ["x..x..x.", "........", "x..xx.x.", "x......x", "x...x...", "x.x....."]

// Runs in the page, and says what each ring shows halfway through the step that begins at `time`.
// It sleeps first, so that the page's timers keep pace with the sound.
async function watchStep(time, stepSeconds) {
  await sleep(1000 * stepSeconds)
  await audio.advanceTo(time + stepSeconds / 2)
  return all(".ring").map(ring => {
    const lit = ring.querySelector(".is-now")
    return { step: [...ring.children].indexOf(lit), isHit: !!lit?.matches(".right, .extra") }
  })
}

// Presses a button that counts the music in, and returns the time of its first step.
async function begin(tab, label) {
  await tab.press(label)
  return (await tab.run(() => audio.currentTime)) + countIn
}

const skip = (tab, seconds) => tab.run(it => audio.advanceTo(audio.currentTime + it), seconds)

// Has each drummer strike once, alone, and returns the times.
async function playSolos(tab) {
  for (const label of ["Jam", "Clear", "Pause"]) await tab.press(label)
  const times = []
  for (const { name } of drummers) {
    await tab.press(`${name}, step 1`)
    times.push(await begin(tab, "Play"))
    await skip(tab, 1.6)
    for (const label of ["Pause", "Clear"]) await tab.press(label)
  }

  await tab.press("Jam")
  return times
}

// Returns the time of each step, and who had a dot on it.
async function playPuzzle(tab) {
  const shown = []
  let origin, tick
  async function listen(steps, scene) {
    for (const end = tick + steps; tick < end; tick++) {
      const time = origin + tick * stepSeconds
      const rings = await tab.run(watchStep, time, stepSeconds)
      assert.deepEqual(rings.map(it => it.step), Array(6).fill(tick % 8), `the lit dots ${scene}`)
      shown.push({ time, scene, hits: rings.map(it => Number(it.isHit)) })
    }
  }

  async function listenFromTheTop(label, steps) {
    origin = await begin(tab, label)
    tick = 0
    await listen(steps, `after ${label}`)
  }

  await listenFromTheTop("Play", 9)
  await listenFromTheTop("Hear the target", 19)

  // These change strokes that are already booked.
  for (const label of ["Pass from Dev", "Undo", "Pass from Ada"]) {
    await tab.press(label)
    await listen(9, `after ${label}`)
  }

  await listenFromTheTop("Replay", 18)
  await tab.press("Pause")
  for (const end = tick + 9; tick < end; tick++) {
    shown.push({ time: origin + tick * stepSeconds, scene: "after Pause", hits: Array(6).fill(0) })
  }

  await skip(tab, 2)
  return shown
}

async function checkLatency(tab) {
  await tab.run(seconds => (audio.outputLatency = seconds), 2 * stepSeconds)
  const rings = await tab.run(watchStep, (await begin(tab, "Play")) + 3 * stepSeconds, stepSeconds)
  assert.equal(rings[0].step, 1, "the lit dot waits for slow headphones")
  await tab.press("Pause")
}

// The left and right samples take turns.
async function recording(tab) {
  const encoded = await tab.run(async () => {
    const samples = new Float32Array(2 * Math.round(audio.currentTime * audio.sampleRate))
    const buffer = await audio.renderMore()
    const ears = [buffer.getChannelData(0), buffer.getChannelData(1)]
    for (let i = 0; i < samples.length; i++) samples[i] = ears[i % 2][i >> 1]
    const reader = new FileReader()
    reader.readAsDataURL(new Blob([samples]))
    await new Promise(resolve => (reader.onload = resolve))
    return reader.result.split(",")[1]
  })

  return new Float32Array(new Uint8Array(Buffer.from(encoded, "base64")).buffer)
}

const at = seconds => 2 * Math.round(seconds * rate)
const overlap = (a, b) => a.reduce((sum, sample, i) => sum + sample * b[i], 0)
const peak = samples => samples.reduce((most, sample) => Math.max(most, Math.abs(sample)), 0)
const ear = (samples, side) => samples.filter((_, i) => i % 2 === side)

function loudestPitch(samples) {
  let best = { power: 0 }
  for (let pitch = 40; pitch < rate / 2; pitch *= 1.005) {
    const turn = (2 * Math.PI * pitch) / rate
    const along = wave => overlap(samples, samples.map((_, i) => wave(turn * i)))
    const power = Math.hypot(along(Math.sin), along(Math.cos))
    if (power > best.power) best = { power, pitch }
  }

  return best.pitch
}

function checkSolo(stroke, { name, pitch: [low, high], side }) {
  assert.ok(peak(stroke.subarray(0, at(0.025))) > 0.05, `${name} is heard as the step begins`)

  // A drumhead starts sharp, so this lets it settle.
  const pitch = loudestPitch(ear(stroke.subarray(at(0.05), at(0.15)), 0))
  assert.ok(low < pitch && pitch < high, `${name}'s instrument sounds at ${pitch} Hz`)

  const [left, right] = [0, 1].map(it => ear(stroke.subarray(0, at(0.1)), it))
  const lean = Math.log2(overlap(right, right) / overlap(left, left))
  assert.equal(Math.abs(lean) < 1 ? 0 : Math.sign(lean), side, `the side that ${name} is heard on`)
}

// Finds how much of each solo stroke begins at `time`, and takes those out of `sound`, tails and
// all. The instruments overlap a little, so each estimate improves once the others are out.
function takeStrokes(sound, time, strokes) {
  const rest = sound.subarray(at(time))
  const levels = strokes.map(() => 0)
  for (let round = 0; round < 4; round++) {
    for (const [seat, stroke] of strokes.entries()) {
      const attack = stroke.subarray(0, at(0.09))
      const level = overlap(attack, rest) / overlap(attack, attack)
      for (let i = 0; i < stroke.length; i++) rest[i] -= level * stroke[i]
      levels[seat] += level
    }
  }

  return levels
}

await withTab(async tab => {
  await tab.beforeLoad(recordSound)
  await tab.visit(puzzleAddress(start, target, tempo))
  const soloTimes = await playSolos(tab)
  const shown = await playPuzzle(tab)
  await checkLatency(tab)
  const sound = await recording(tab)
  assert.ok(peak(sound) < 1, "nothing clips")

  const strokes = soloTimes.map(time => sound.slice(at(time), at(time + 1.4)))
  for (const [seat, drummer] of drummers.entries()) checkSolo(strokes[seat], drummer)

  // The limiter turns six strokes at once down by a few percent, which leaves a little over.
  for (const { time, scene, hits } of shown) {
    const levels = takeStrokes(sound, time, strokes)
    const heard = drummers.map(({ name }, seat) => `${name} ${levels[seat].toFixed(2)}`).join(", ")
    const where = `${time.toFixed(1)} s in, ${scene}`
    const matches = levels.every((level, seat) => Math.abs(level - hits[seat]) < 0.1)
    assert.ok(matches, `${where}, the dots are ${hits} but the strokes are ${heard}`)
    const stray = peak(sound.subarray(at(time), at(time + stepSeconds)))
    assert.ok(stray < 0.06, `${where}, something sounds between the steps`)
  }
})
