#!/usr/bin/env node
// Presses "Compose a new one" in the built page, with a draw that's the same each time. A page test
// can't choose the page's random numbers.
import assert from "node:assert/strict"
import { after, test } from "node:test"
import { launch } from "./chromium.mjs"

const browser = await launch()
after(() => browser.close())

function fixRandomNumbers() {
  crypto.getRandomValues = array => array.fill(2 ** 31)
}

async function composeWith(saved) {
  const tab = await browser.open({ saved, prepare: fixRandomNumbers })
  await tab.click("Puzzles")
  await tab.click("Compose a new one")
  const query = await tab.run(() => location.search)
  await tab.close()
  return Number(new URLSearchParams(query).get("puzzle"))
}

test("composing skips the numbers that are listed, whether they're won or unfinished", async () => {
  const drawn = await composeWith({})
  const composed = await composeWith({
    progress: { medals: [[drawn, "found"]] },
    bookmarks: [[drawn + 1, { was_helped: true }]],
  })

  assert.equal(composed, drawn + 2)
})
