#!/usr/bin/env node
// Presses "Copy link" in a Chromium that won't copy, which a page test can't arrange.
import assert from "node:assert/strict"
import { after, test } from "node:test"
import { launch } from "./chromium.mjs"

const browser = await launch()
after(() => browser.close())

const clipboards = {
  refuses: () => { navigator.clipboard.writeText = () => Promise.reject(new Error("not allowed")) },
  "has no clipboard": () => { delete Navigator.prototype.clipboard },
}

for (const [name, prepare] of Object.entries(clipboards)) {
  test(`if the browser ${name}, the link is shown and selected, to copy by hand`, async () => {
    const tab = await browser.open(`() => {
      document.execCommand = () => false;
      (${prepare})()
    }`, "?puzzle=500")

    await tab.click("Copy link")
    const { selected, origin, text } = await tab.run(async () => {
      while (!document.activeElement.matches("textarea")) await new Promise(requestAnimationFrame)
      const { value, selectionStart, selectionEnd } = document.activeElement
      const selected = value.slice(selectionStart, selectionEnd)
      return { selected, origin: location.origin, text: document.body.innerText }
    })

    assert.equal(selected, `${origin}/?puzzle=500`)
    assert.doesNotMatch(text, /Link copied/)
    await tab.close()
  })
}
