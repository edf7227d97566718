#!/usr/bin/env node
// Times hiding, opening and hints in the built page, on the tunes that give the solver most to do,
// and removing from a long list.
import assert from "node:assert/strict"
import { after, test } from "node:test"
import { launch } from "./chromium.mjs"

const browser = await launch()
after(() => browser.close())

const tunes = [
  "3..4..........................",
  "33............................",
  "3..3..3.......................",
  "3..3............................",
  "343434343434343434343434",
  "3333333333333333333333333333..",
  "333333333333333333333333333...",
  "3..3..3..3..3..3..3..3..3..3..",
  "33....33....33....33....33....",
  "...111.2..1112....12.1.11..2.1",
  "1..2..3.....5..4..3.2...3..2..1.",
]

// In milliseconds, until the next frame is drawn.
const timeClick = (tab, label) => tab.run(async name => {
  const buttons = [...document.querySelectorAll("button")]
  const began = performance.now()
  buttons.find(button => button.textContent === name).click()
  await new Promise(resolve => requestAnimationFrame(() => setTimeout(resolve)))
  return performance.now() - began
}, label)

const muddle = (tab, round) => tab.run(step => {
  const press = (ring, at) => {
    const label = `${ring} fragment ${at % 4 + 1}`
    const click = new MouseEvent("click", { bubbles: true })
    document.querySelector(`[aria-label="${label}"]`).dispatchEvent(click)
  }

  press("Outer", step)
  press("Inner", 3 * step + 1)
  press("Outer", step + 2)
  press("Outer", step + 2)
}, round)

for (const tune of tunes) {
  test(`hiding ${tune} at par 6, opening it and each hint take under a second`, async t => {
    const notes = [...tune.padEnd(32, ".")].map(note => Number(note) || null)
    const draft = JSON.stringify({ notes, length: tune.length, title: "Timed", par: 6 })
    const tab = await browser.open(`() => { localStorage["third-melody.draft"] = '${draft}' }`)
    await tab.click("Puzzles")
    await tab.click("Make a puzzle")
    const hiding = await timeClick(tab, "Hide it")
    assert.equal(await tab.run(() => document.querySelector(".intro h2").textContent), "Timed")

    let hint = 0
    for (let round = 0; round < 8; round++) {
      hint = Math.max(hint, await timeClick(tab, "Hint"))
      await muddle(tab, round)
    }

    await tab.click("Puzzles")
    await tab.click("Little Lamb")
    await tab.click("Puzzles")
    const opening = await timeClick(tab, await tab.run(() => {
      return document.querySelector(".handmade button").textContent
    }))

    await tab.close()
    const times = [hiding, opening, hint].map(Math.round)
    t.diagnostic(`hiding, opening and the slowest hint took ${times.join(", ")} ms`)
    assert.ok(Math.max(...times) < 1000, `they took ${times.join(", ")} ms`)
  })
}

// Returns the saved shelf. The maker's own list is kept short, since it's opened for each try.
async function hideTries(count) {
  const notes = [..."5..4..3..4..5..5..5.....".padEnd(32, ".")].map(note => Number(note) || null)
  const draft = JSON.stringify({ notes, length: 24, title: "", par: 1 })
  const tab = await browser.open(`() => { localStorage["third-melody.draft"] = '${draft}' }`)
  const records = {}
  for (let number = 1; number <= count; number++) {
    await tab.click("Puzzles")
    await tab.click("Make a puzzle")
    await tab.run(title => {
      localStorage.removeItem("third-melody.handmade")
      const field = document.querySelector(`[aria-label="Title"]`)
      field.value = title
      field.dispatchEvent(new InputEvent("input", { bubbles: true }))
    }, `Try ${number}`)

    await tab.click("Hide it")
    const saved = await tab.run(() => localStorage["third-melody.handmade"])
    Object.assign(records, JSON.parse(saved).records)
  }

  await tab.close()
  return JSON.stringify({ records })
}

test("in a list of 300 tries, Remove and Undo take under a second, and Undo is in sight", async t => {
  const shelf = await hideTries(300)
  const tab = await browser.open(`() => { localStorage["third-melody.handmade"] = '${shelf}' }`)
  await tab.resize(390, 700)
  const read = () => tab.run(() => {
    const undo = document.querySelector("#undo-removal")
    const box = undo?.getBoundingClientRect()
    return {
      titles: [...document.querySelectorAll(".handmade bdi")].map(title => title.textContent),
      showsUndo: box !== undefined && document.elementFromPoint(box.x + 12, box.y + 12) === undo,
    }
  })

  const titles = Array.from({ length: 300 }, (_, at) => `Try ${300 - at}`)
  const opening = await timeClick(tab, "Puzzles")
  const removing = await timeClick(tab, "Remove")
  assert.deepEqual(await read(), { titles: titles.slice(1), showsUndo: true })
  const undoing = await timeClick(tab, "Undo")
  assert.deepEqual(await read(), { titles, showsUndo: false })

  await tab.close()
  const times = [opening, removing, undoing].map(Math.round)
  t.diagnostic(`opening the list, Remove and Undo took ${times.join(", ")} ms`)
  assert.ok(Math.max(...times) < 1000, `they took ${times.join(", ")} ms`)
})
