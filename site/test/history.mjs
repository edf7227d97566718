#!/usr/bin/env node
// Goes Back and Forward in a Chromium that keeps each page alive, where a page test loads it afresh.
import assert from "node:assert/strict"
import { after, test } from "node:test"
import { launch } from "./chromium.mjs"

const browser = await launch()
after(() => browser.close())

function noteReturns() {
  addEventListener("pageshow", event => { window.wasKeptAlive = event.persisted })
}

const shown = tab => tab.run(() => ({
  title: document.querySelector("main h2").textContent,
  moves: document.querySelector(".move-bar p").textContent,
  bars: [...document.querySelectorAll(".fragment")].map(it => it.ariaDescription),
  melody: document.querySelector(".third-voice .line").getAttribute("d"),
}))

for (const [key, moves] of [["s", "6 moves · par 3"], ["h", "5 moves · par 3"]]) {
  test(`Back shows the moves made since, and ${key} then loses none of them`, async () => {
    const tab = await browser.open(noteReturns, "?puzzle=500")
    await tab.press("w")
    await tab.visit("/")
    await tab.click("Puzzles")
    await tab.click("No. 500, Swallows on the Hill, unfinished")
    for (const letter of "swsw") await tab.press(letter)
    const left = await shown(tab)
    assert.equal(left.moves, "5 moves · par 3")

    await tab.go(-1)
    assert.ok(await tab.run(() => window.wasKeptAlive), "the browser loaded the page afresh")
    assert.deepEqual(await shown(tab), left)
    await tab.press(key)
    await tab.reload()
    assert.equal((await shown(tab)).moves, moves)
    await tab.close()
  })
}
