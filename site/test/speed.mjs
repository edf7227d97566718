#!/usr/bin/env node
// Times hiding, opening and hints in the built page, on the tunes that give the solver most to do,
// and removing from a long list.
import assert from "node:assert/strict"
import { after, test } from "node:test"
import { launch } from "./chromium.mjs"
import { draftOf, lamb } from "./samples.mjs"

const browser = await launch()
after(() => browser.close())

const tunes = [
  "3..4..........................",
  "33............................",
  "3..3..3.......................",
  "3..3............................",
  "343434343434343434343434",
  "3333333333333333333333333333..",
  "333333333333333333333333333...",
  "3..3..3..3..3..3..3..3..3..3..",
  "33....33....33....33....33....",
  "...111.2..1112....12.1.11..2.1",
  "1..2..3.....5..4..3.2...3..2..1.",
]

// In milliseconds, until the next frame is drawn.
const timeClick = (tab, label) => tab.run(async name => {
  const button = tools.button(name)
  const began = performance.now()
  button.click()
  await tools.nextFrame()
  return performance.now() - began
}, label)

// Makes a trade and a reversal, which are different in each round.
async function muddle(tab, round) {
  const presses = [["Outer", round], ["Inner", 3 * round + 1], ["Outer", round + 2], ["Outer", round + 2]]
  for (const [ring, at] of presses) await tab.clickFragment(ring, at % 4 + 1)
}

for (const tune of tunes) {
  test(`hiding ${tune} at par 6, opening it and each hint take under a second`, async t => {
    const tab = await browser.open({ saved: { draft: draftOf(tune, "Timed", 6) } })
    await tab.click("Puzzles")
    await tab.click("Make a puzzle")
    const hiding = await timeClick(tab, "Hide it")
    assert.equal(await tab.run(() => document.querySelector(".intro h2").textContent), "Timed")

    let hint = 0
    for (let round = 0; round < 8; round++) {
      hint = Math.max(hint, await timeClick(tab, "Hint"))
      await muddle(tab, round)
    }

    await tab.click("Puzzles")
    await tab.click("Little Lamb")
    await tab.click("Puzzles")
    const tile = await tab.run(() => document.querySelector(".handmade .tile").ariaLabel)
    const opening = await timeClick(tab, tile)

    await tab.close()
    const times = [hiding, opening, hint].map(Math.round)
    t.diagnostic(`hiding, opening and the slowest hint took ${times.join(", ")} ms`)
    assert.ok(Math.max(...times) < 1000, `they took ${times.join(", ")} ms`)
  })
}

// Returns the saved shelf. The maker's own list is kept short, since it's opened for each try.
async function hideTries(count) {
  const tab = await browser.open({ saved: { draft: draftOf(lamb, "", 1) } })
  const records = {}
  for (let number = 1; number <= count; number++) {
    await tab.click("Puzzles")
    await tab.click("Make a puzzle")
    await tab.run(title => {
      localStorage.removeItem("third-melody.handmade")
      const field = document.querySelector(`[aria-label="Title"]`)
      field.value = title
      field.dispatchEvent(new InputEvent("input", { bubbles: true }))
    }, `Try ${number}`)

    await tab.click("Hide it")
    const saved = await tab.run(() => localStorage["third-melody.handmade"])
    Object.assign(records, JSON.parse(saved).records)
  }

  await tab.close()
  return { records }
}

test("in a list of 300 tries, Remove and Undo take under a second, and Undo is in sight", async t => {
  const tab = await browser.open({ saved: { handmade: await hideTries(300) } })
  await tab.resize(390, 700)
  const read = () => tab.run(() => {
    const undo = document.querySelector("#undo-removal")
    const box = undo?.getBoundingClientRect()
    return {
      titles: [...document.querySelectorAll(".handmade bdi")].map(title => title.textContent),
      showsUndo: box !== undefined && document.elementFromPoint(box.x + 12, box.y + 12) === undo,
    }
  })

  const titles = Array.from({ length: 300 }, (_, at) => `Try ${300 - at}`)
  const opening = await timeClick(tab, "Puzzles")
  const removing = await timeClick(tab, "Remove Try 300, par 1")
  assert.deepEqual(await read(), { titles: titles.slice(1), showsUndo: true })
  const undoing = await timeClick(tab, "Undo")
  assert.deepEqual(await read(), { titles, showsUndo: false })

  await tab.close()
  const times = [opening, removing, undoing].map(Math.round)
  t.diagnostic(`opening the list, Remove and Undo took ${times.join(", ")} ms`)
  assert.ok(Math.max(...times) < 1000, `they took ${times.join(", ")} ms`)
})
