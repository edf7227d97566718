#!/usr/bin/env node
// Presses "Copy link" in a Chromium that won't copy, which a page test can't arrange.
import assert from "node:assert/strict"
import { after, test } from "node:test"
import { launch } from "./chromium.mjs"
import { refuseToCopy } from "./page_tools.mjs"

const browser = await launch()
after(() => browser.close())

function removeClipboard() {
  delete Navigator.prototype.clipboard
  document.execCommand = () => false
}

for (const [name, prepare] of [["refuses", refuseToCopy], ["has no clipboard", removeClipboard]]) {
  test(`if the browser ${name}, the link is shown and selected, to copy by hand`, async () => {
    const tab = await browser.open({ query: "?puzzle=500", prepare })
    await tab.click("Copy link")
    const { selected, origin, text } = await tab.run(async () => {
      while (!document.activeElement.matches("textarea")) await tools.nextFrame()
      const { value, selectionStart, selectionEnd } = document.activeElement
      const selected = value.slice(selectionStart, selectionEnd)
      return { selected, origin: location.origin, text: document.body.innerText }
    })

    assert.equal(selected, `${origin}/?puzzle=500`)
    assert.doesNotMatch(text, /Link copied/)
    await tab.close()
  })
}
