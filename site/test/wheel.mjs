#!/usr/bin/env node
// Measures the wheel's digits in the built page, with the styles and fonts that Chromium gives them.
import assert from "node:assert/strict"
import { after, afterEach, beforeEach, test } from "node:test"
import { launch } from "./chromium.mjs"

const browser = await launch()
after(() => browser.close())

// With reduced motion, each fragment goes straight to its place.
function reduceMotion() {
  const matches = matchMedia.bind(window)
  window.matchMedia = query => matches(query.includes("reduced-motion: reduce") ? "all" : query)
}

let tab
beforeEach(async () => { tab = await browser.open({ prepare: reduceMotion }) })
afterEach(() => tab.close())

async function choose(label) {
  await tab.click("Puzzles")
  await tab.click(label)
}

const unreadableDigits = () => tab.run(async () => {
  await tools.nextFrame()
  const circles = [...document.querySelectorAll("#wheel :is(.heard, .missing) circle")]
  const digits = [...document.querySelectorAll("#wheel text")]
  if (circles.length === 0 || digits.length === 0) return ["the wheel has no notes"]

  function covers(circle, { left, right, top, bottom }) {
    const { x, y, width } = circle.getBoundingClientRect()
    const [across, down] = [x + width / 2, y + width / 2]
    const gaps = [Math.max(left - across, across - right, 0), Math.max(top - down, down - bottom, 0)]
    return Math.hypot(...gaps) < width / 2
  }

  return digits.flatMap(digit => {
    const { a, b } = digit.getScreenCTM()
    const size = parseFloat(getComputedStyle(digit).fontSize) * Math.hypot(a, b)
    const box = digit.getBoundingClientRect()
    const isCovered = circles.some(it => it.parentNode !== digit.parentNode && covers(it, box))
    return [
      ...(size < 10 ? [`${digit.textContent} is ${size.toFixed(1)} px`] : []),
      ...(isCovered ? [`${digit.textContent} is covered`] : []),
    ]
  })
})

for (const width of [1280, 390]) {
  test(`every digit can be read at the start of puzzle 12, at ${width} px`, async () => {
    await tab.resize(width, 720)
    await choose("The King’s Xylophone")
    assert.deepEqual(await unreadableDigits(), [])
    const tally = await tab.run(() => document.querySelector(".tally").textContent)
    assert.equal(tally, "4 of 15 notes in place")
  })
}

// These have loops of 18, 24, 30 and 32 pulses, which are all the lengths that there are.
for (const title of ["Skipping Stones", "The Iron Bell", "The King’s Xylophone", "Rain on the Lake"]) {
  test(`every digit of ${title} can be read on a phone, through trades and turns`, async () => {
    await tab.resize(390, 720)
    await choose(title)
    for (let step = 0; step < 16; step++) {
      await tab.click("Turn the inner ring clockwise")
      for (const [ring, number] of [["Outer", step % 3 + 1], ["Inner", step % 2 + 1]]) {
        await tab.clickFragment(ring, number)
        assert.deepEqual(await unreadableDigits(), [])
      }
    }
  })
}
