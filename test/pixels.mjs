#!/usr/bin/env node
// Reads the dots from pictures of the built page. A dot that's transparent, covered, shrunk or as
// dark as its ground still has the right class, so only its pixels can show that it's gone.
import assert from "node:assert/strict"
import { puzzleAddress, recordSound, withTab } from "./chromium.mjs"

// An x is a hit that's wanted, a ! one that isn't, and an o one that's missing. Every drummer has
// each kind, and so does the first step, which is the one that's lit.
const marks = [
  "oxx......o..!oo.",
  "!.ooo.x...xox..o",
  ".!.xx..!...oxo..",
  ".xxxo.oo.x!.x..o",
  "xxxoooxxxx.!!.!.",
  "o.o.ooo.x.o!!!.!",
]
const start = marks.map(row => row.replaceAll("!", "x").replaceAll("o", "."))
const target = marks.map(row => row.replaceAll("!", ".").replaceAll("o", "x"))

// A lit hit swells to cover its outline, so only its cross says whether it's wanted.
function markOf({ middle, fill, outline }, isLit) {
  const isBright = color => Math.max(...color) > 180
  if (!isBright(fill)) return isBright(outline) ? "o" : "."
  if (!isBright(middle)) return isLit || !isBright(outline) ? "!" : "?"
  return isBright(outline) ? "x" : "?"
}

// Runs in the page. For each row, it gives the colors of the parts of each dot, or of each
// square in the jam. Whatever is off the screen is black.
async function colorsIn(picture, rowSelector) {
  const bytes = Uint8Array.from(atob(picture), char => char.charCodeAt(0))
  const bitmap = await createImageBitmap(new Blob([bytes]))
  const pen = new OffscreenCanvas(bitmap.width, bitmap.height).getContext("2d")
  pen.drawImage(bitmap, 0, 0)

  function colorAt(element, down) {
    const box = element.getBoundingClientRect()
    const { x, y } = element.getScreenCTM
      ? new DOMPoint(0, down).matrixTransform(element.getScreenCTM())
      : { x: box.x + box.width / 2, y: box.y + box.height / 2 }
    const { data } = pen.getImageData(x * devicePixelRatio, y * devicePixelRatio, 1, 1)
    return [...data.slice(0, 3)]
  }

  return all(rowSelector).map(row =>
    [...row.children].map(it => ({
      middle: colorAt(it, 0),
      fill: colorAt(it, 7),

      // On a phone it's one pixel thick, and Chromium may draw it half a pixel to either side.
      outline: [11.5, 12.5, 13.5].flatMap(down => colorAt(it, down)),
    })),
  )
}

async function look(tab, rowSelector) {
  await tab.run(async () => {
    const transitions = document.getAnimations().filter(it => it instanceof CSSTransition)
    await Promise.allSettled(transitions.map(it => it.finished))
  })

  const { data } = await tab.send("Page.captureScreenshot", { optimizeForSpeed: true })
  return tab.run(colorsIn, data, rowSelector)
}

// Returns the colors that it read.
async function expectMarks(tab, rowSelector, expected, litStep) {
  const rows = await look(tab, rowSelector)
  const seen = rows.map(row => row.map((it, step) => markOf(it, step === litStep)).join(""))
  assert.deepEqual(seen, expected, `${rowSelector} looks like ${seen}, and not ${expected}`)
  return rows
}

await withTab(async tab => {
  await tab.beforeLoad(recordSound)
  for (const [width, height] of [[1280, 800], [360, 1400]]) {
    console.log(`In a window ${width} pixels wide:`)
    const screen = { width, height, deviceScaleFactor: 2, mobile: false }
    await tab.send("Emulation.setDeviceMetricsOverride", screen)
    await tab.visit(puzzleAddress(start, target, 100))
    const unlit = await expectMarks(tab, ".ring", marks)
    await expectMarks(tab, ".chart .steps", marks)

    await tab.press("Play")
    await tab.run(() => audio.advanceTo(0.15))
    const lit = await expectMarks(tab, ".ring", marks, 0)
    for (const seat of marks.keys()) {
      assert.notDeepEqual(lit[seat][0], unlit[seat][0], "the step that's heard lights up")
    }

    // A jam begins as the target.
    await tab.press("Jam")
    await expectMarks(tab, ".ring", target, 0)
    await expectMarks(tab, ".squares .beats", target)

    // A lock hides no dot. They come off again, so that the next window finds none.
    const names = ["Ada", "Bo", "Cleo", "Dev", "Esi", "Finn"]
    for (const name of names) await tab.press(`Lock ${name}`)
    await expectMarks(tab, ".ring", target, 0)
    await expectMarks(tab, ".squares .beats", target)
    for (const name of names) await tab.press(`Lock ${name}`)
  }

  // On a phone that's held sideways, the rings are read without scrolling.
  for (const [width, height] of [[844, 390], [667, 375]]) {
    console.log(`In a window of ${width} by ${height}:`)
    const screen = { width, height, deviceScaleFactor: 2, mobile: true }
    await tab.send("Emulation.setDeviceMetricsOverride", screen)
    await tab.visit(puzzleAddress(start, target, 100))
    await expectMarks(tab, ".ring", marks)
    await tab.press("Jam")
    await expectMarks(tab, ".ring", target)
  }
})
