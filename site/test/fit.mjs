#!/usr/bin/env node
// Measures every screen and dialog at many widths, as a phone, and in a window that has scroll bars.
import assert from "node:assert/strict"
import { after, test } from "node:test"
import { launch } from "./chromium.mjs"
import { refuseToCopy } from "./page_tools.mjs"
import { draftOf, lamb } from "./samples.mjs"

const browser = await launch()
after(() => browser.close())

// Common screens, and both sides of each width at which the styles change.
const widths = [
  320, 330, 340, 350, 360, 375, 379, 380, 390, 400, 412, 430, 480, 540, 600, 640, 641, 768, 900, 901,
  960, 961, 1024, 1280,
]

// Returns what sticks out or scrolls sideways, and each target that's too small to press.
async function faultsAt(width) {
  await tools.nextFrame()
  for (const animation of document.getAnimations()) animation.cancel()
  const all = selector => [...document.querySelectorAll(selector)].filter(it => it.checkVisibility())
  const name = it => it.ariaLabel ?? (it.closest("label") ?? it).textContent.slice(0, 30)
  const faults = []
  const { scrollWidth, clientWidth } = document.documentElement
  const room = Math.min(width, clientWidth)
  if (scrollWidth > room) faults.push(`the page is ${scrollWidth} px wide`)
  for (const dialog of all("dialog")) {
    if (dialog.scrollWidth > dialog.clientWidth) faults.push(`${name(dialog)} scrolls sideways`)
  }

  for (const target of all("dialog, button, [role=button], input, textarea")) {
    const box = (target.closest("label") ?? target).getBoundingClientRect()
    const frame = target.parentElement.closest("dialog, .panel")?.getBoundingClientRect()
    const [left, right] = [frame?.left ?? 0, Math.min(frame?.right ?? room, room)]
    const size = Math.min(box.width, box.height)
    if (box.left < left || box.right > right) faults.push(`${name(target)} sticks out`)
    if (target.matches("button") && target.scrollWidth > box.width + 1) faults.push(`${name(target)} spills`)
    if (size < 23.99) faults.push(`${name(target)} is ${size.toFixed(1)} px`)
  }

  return faults.length === 0 ? [] : [`at ${width} px, ${faults.join(", ")}`]
}

// A long count of moves, and the widest title.
const saved = {
  bookmarks: [[99999, { moves: Array(1000).fill({ reverse: 0 }) }]],
  draft: draftOf(lamb, "W".repeat(40), 1),
}

for (const [device, isPhone] of [["a touch screen", true], ["a window with a mouse", false]]) {
  test(`from 320 px up, everything fits ${device}, and no target is under 24 px`, async () => {
    const tab = await browser.open({ query: "?puzzle=99999", saved, prepare: refuseToCopy })
    const faults = []
    async function measure(screen, ...labels) {
      for (const label of labels) await tab.click(label)
      for (const width of widths) {
        await tab.resize(width, 640, isPhone)
        faults.push(...(await tab.run(faultsAt, width)).map(fault => `${screen}: ${fault}`))
      }
    }

    await measure("a thousand moves, and a hint", "Hint")
    assert.equal(await tab.run(() => matchMedia("(pointer: coarse)").matches), isPhone)
    await measure("How to play", "How to play")
    await measure("the link to copy", "Close", "Copy link")
    await tab.visit("?puzzle=1")
    for (const key of "aaaa") await tab.press(key)
    await measure("a win")
    await tab.click("Puzzles")
    await tab.click("Make a puzzle")
    for (const length of [18, 24, 30, 32]) await measure(`${length} pulses`, `${length} pulses`)
    await measure("the widest title", "Hide it")
    await measure("the list", "Puzzles")
    await measure("a removal", `Remove ${"W".repeat(40)}, par 1`)
    await measure("a refusal", "Make a puzzle", "Clear all notes", "Hide it")
    await tab.visit("?handmade=")
    await measure("a damaged link")
    await tab.close()
    assert.equal(faults.join("\n"), "")
  })
}
