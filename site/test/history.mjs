#!/usr/bin/env node
// Goes Back and Forward in a Chromium that keeps each page alive, where a page test loads it afresh.
import assert from "node:assert/strict"
import { after, test } from "node:test"
import { launch } from "./chromium.mjs"

const browser = await launch()
after(() => browser.close())

function noteReturns() {
  addEventListener("pageshow", event => { window.wasKeptAlive = event.persisted })
}

const shown = tab => tab.run(() => ({
  title: document.querySelector("main h2").textContent,
  moves: document.querySelector(".move-bar p").textContent,
  bars: [...document.querySelectorAll(".fragment")].map(it => it.ariaDescription),
  melody: document.querySelector(".third-voice .line").getAttribute("d"),
}))

for (const [key, moves] of [["s", "6 moves · par 3"], ["h", "5 moves · par 3"]]) {
  test(`Back shows the moves made since, and ${key} then loses none of them`, async () => {
    const tab = await browser.open({ query: "?puzzle=500", prepare: noteReturns })
    await tab.press("w")
    await tab.visit("/")
    await tab.click("Puzzles")
    await tab.click("No. 500, Swallows on the Hill, unfinished")
    for (const letter of "swsw") await tab.press(letter)
    const left = await shown(tab)
    assert.equal(left.moves, "5 moves · par 3")

    await tab.go(-1)
    assert.ok(await tab.run(() => window.wasKeptAlive), "the browser loaded the page afresh")
    assert.deepEqual(await shown(tab), left)
    await tab.press(key)
    await tab.reload()
    assert.equal((await shown(tab)).moves, moves)
    await tab.close()
  })
}

test("Back opens the puzzle in its address, when a # has kept both entries on one page", async () => {
  const tab = await browser.open({ query: "?puzzle=500", prepare: noteReturns })
  await tab.press("w")
  const left = await shown(tab)
  await tab.visit("/?puzzle=500#top")
  await tab.click("Puzzles")
  await tab.click("The Ferry")
  await tab.go(-1)
  assert.deepEqual(await shown(tab), left)
  await tab.go(1)
  assert.equal((await shown(tab)).title, "No. 3 The Ferry")
  await tab.close()
})

// Each with the keys that win it from its start.
const puzzles = [
  ["numbered", "?puzzle=1", "aaaa"],
  ["handmade", "?handmade=AQEPIBEJDCIMCTMJDAkMCVUJDEQMCTMJIgkMCTMJDCIMCREJSGVyb24.caedeba6", "s"],
]

// The rings, and the wins and unfinished puzzles that the list has.
async function shownWithList(tab) {
  await tab.click("Puzzles")
  const tiles = await tab.run(() => [...document.querySelectorAll(".tile")].map(it => it.ariaLabel))
  await tab.click("Close")
  return { ...await shown(tab), tiles }
}

for (const [kind, query, winningKeys] of puzzles) {
  async function win(tab) {
    await tab.click("Start over")
    for (const key of winningKeys) await tab.press(key)
  }

  const deeds = {
    "a move": tab => tab.press("w"),
    "a hint": tab => tab.press("h"),
    "starting over": tab => tab.click("Start over"),
    "a win": win,
  }

  // The puzzle is in the history twice. One entry sleeps while the other is played, and is then woken.
  for (const [direction, toSleeper] of [["Back", -2], ["Forward", 2]]) {
    for (const [name, deed] of Object.entries(deeds)) {
      test(`${direction} shows a ${kind} puzzle as a reload does, after ${name} on another visit`, async () => {
        // Visiting the same address twice running would make only one entry.
        const tab = await browser.open({ query, prepare: noteReturns })
        await tab.visit("?puzzle=2")
        await tab.visit(query)

        // The sleeper is the first entry for Back, and the last for Forward. It's left with a move.
        if (direction === "Back") await tab.go(toSleeper)
        await tab.press("w")

        // The other entry may have been asleep too, so it's reloaded, and doesn't rely on waking.
        await tab.go(-toSleeper)
        await tab.reload()
        await deed(tab)

        // What a reload shows is the right answer.
        await tab.reload()
        const left = await shownWithList(tab)

        await tab.go(toSleeper)
        assert.ok(await tab.run(() => window.wasKeptAlive), "the browser loaded the page afresh")
        assert.deepEqual(await shownWithList(tab), left)

        // Only a win shows whether the woken page knows of a hint.
        await win(tab)
        const verdict = await tab.run(() => document.querySelector(".prompt p").textContent)
        assert.match(verdict, name === "a hint" ? /with help/ : /the fewest possible/)
        await tab.close()
      })
    }
  }
}
