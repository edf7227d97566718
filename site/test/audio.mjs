#!/usr/bin/env node
// Listens to the built page. The page tests stop at the Speaker port, and these go on from there,
// through Chromium's own Web Audio, to the samples that come out.
import assert from "node:assert/strict"
import { after, afterEach, beforeEach, test } from "node:test"
import { launch } from "./chromium.mjs"
import { installStudio } from "./studio.mjs"

const browser = await launch()
after(() => browser.close())

let tab
beforeEach(async () => { tab = await browser.open({ prepare: installStudio }) })
afterEach(() => tab.close())

const pitches = [220, 247, 294, 330, 370, 440, 494, 587, 659, 740, 880, 988]
const firstLoop = "5 11 11 9 10 9 3 11 11 9 10 4 5 11 11 9 10 4 5 11 11 9 10 5"

const wait = ms => tab.run(time => studio.wait(time), ms)
const starts = () => tab.run(() => studio.starts())
const sounds = () => tab.run(() => studio.sounds())
const bars = heard => heard.map(sound => pitches.indexOf(sound.pitch) + 1).join(" ")
const gaps = times => times.slice(1).map((time, index) => Math.round(time - times[index]))

async function solveFirstPuzzle() {
  for (let step = 0; step < 4; step++) await tab.click("Turn the inner ring counterclockwise")
}

const strike = bar => tab.run(index => {
  const press = new KeyboardEvent("keydown", { key: "Enter", bubbles: true })
  document.querySelectorAll(".xylophone .key")[index].dispatchEvent(press)
}, bar - 1)

test("each bar sounds its own pitch, as soon as it's struck", async () => {
  for (let bar = 1; bar <= 12; bar++) {
    await strike(bar)
    await wait(210)
  }

  assert.deepEqual((await starts()).map(Math.round), pitches.map((_, index) => 210 * index))
  const heard = await sounds()
  assert.deepEqual(heard.map(sound => sound.pitch), pitches)
  assert.deepEqual(heard.filter(sound => sound.level < 0.05), [])
})

// Assistive software acts out more or less of a press, and may or may not count its click.
for (const detail of [0, 1]) {
  test(`each press that software acts out strikes once, with a click count of ${detail}`, async () => {
    const presses = ["click", "pointerdown pointerup click", "mousedown mouseup click", "click"]
    for (const [index, events] of presses.entries()) {
      await tab.run((types, options) => {
        const bar = document.querySelector("[aria-label='Bar 3']")
        for (const type of types) bar.dispatchEvent(new PointerEvent(type, options))
      }, events.split(" "), { bubbles: true, detail })

      assert.equal((await starts()).length, index + 1, events)
    }

    assert.equal(bars(await sounds()), "3 3 3 3")
  })
}

test("at full speed the strokes come evenly, in the loop's order, from the middle", async () => {
  await tab.click("Play the rings")
  await wait(24 * 115 - 1)
  assert.equal(Math.round((await starts())[0]), 80)
  assert.deepEqual(gaps(await starts()), Array(23).fill(115))
  const heard = await sounds()
  assert.equal(bars(heard), firstLoop)
  assert.deepEqual(heard.map(sound => sound.side), Array(24).fill("middle"))
})

test("the tune is heard on the low bars, in its own rhythm", async () => {
  await tab.click("Hear the tune")
  await wait(24 * 115 + 50)
  assert.deepEqual(gaps(await starts()), [345, 345, 345, 345, 345, 345, 690])
  assert.equal(bars(await sounds()), "5 4 3 4 5 5 5 5")
})

test("slow strokes come from the two sides in turn, and the inner mallet is softer", async () => {
  await tab.click("Slow")
  await tab.click("Play the rings")
  await wait(4 * 380 - 1)
  assert.deepEqual(gaps(await starts()), [380, 380, 380])
  const heard = await sounds()
  assert.equal(bars(heard), "5 11 11 9")
  assert.deepEqual(heard.map(sound => sound.side), ["left", "right", "left", "right"])
  assert.ok(heard[1].brightness < heard[2].brightness / 2)
})

test("after a win, a third player doubles each low note two octaves up", async () => {
  await solveFirstPuzzle()
  await wait(4 * 115 - 1)
  assert.deepEqual(gaps(await starts()), [0, 115, 115, 115, 0])
  assert.deepEqual((await sounds()).map(sound => sound.pitch), [1480, 370, 659, 880, 1319, 330])
})

test("three players don't clip, even while a hand sweeps across the bars", async () => {
  await solveFirstPuzzle()
  await wait(500)
  for (let bar = 1; bar <= 12; bar++) {
    await strike(bar)
    await wait(21)
  }

  await wait(6000)
  const peak = await tab.run(() => studio.peak())
  assert.ok(0.2 < peak && peak < 1, `the loudest sample is ${peak}`)
})

for (const stall of [100, 180, 220, 300, 5000]) {
  test(`after the page is busy for ${stall} ms, no stroke is lost or crowds the next`, async () => {
    await tab.click("Play the rings")
    await wait(200)
    await tab.run(time => studio.stallPage(time), stall)
    await wait(1000)
    assert.deepEqual(gaps(await starts()).filter(gap => gap < 115), [])
    assert.equal(bars((await sounds()).slice(0, 9)), "5 11 11 9 10 9 3 11 11")
  })
}

for (const block of [73, 131, 183]) {
  test(`audio that comes in blocks of ${block} ms gets every stroke, and an even pulse`, async () => {
    await tab.run(time => studio.setBlock(time), block)
    await tab.click("Play the rings")
    await wait(3500)

    // The first few strokes may be held back, while the page finds how far ahead to book them.
    assert.deepEqual(gaps(await starts()).filter(gap => gap < 115), [])
    assert.deepEqual(gaps(await starts()).slice(-20), Array(20).fill(115))
    assert.equal(bars((await sounds()).slice(0, 24)), firstLoop)
  })
}

test("the players don't strike together while the audio is held up, and go on after it", async () => {
  await tab.click("Play the rings")
  await wait(200)
  await tab.run(() => studio.stallAudio(500))
  await wait(2000)
  const between = gaps(await starts())
  assert.deepEqual(between.filter(gap => gap < 50), [])
  assert.deepEqual(between.slice(-10), Array(10).fill(115))
})

for (const stall of [150, 260, 370]) {
  test(`the players still take turns after the audio is held up for ${stall} ms`, async () => {
    await tab.click("Play the rings")
    await wait(200)
    await tab.run(time => studio.stallAudio(time), stall)
    await wait(1500)
    assert.equal(bars((await sounds()).slice(0, 9)), "5 11 11 9 10 9 3 11 11")
  })
}

test("the tune is heard from its first note, even if the audio is slow to start", async () => {
  await tab.run(() => studio.suspend(500))
  await tab.click("Hear the tune")
  await wait(3500)
  assert.equal(bars((await sounds()).slice(0, 7)), "5 4 3 4 5 5 5")
  assert.deepEqual(gaps(await starts()).slice(0, 6), Array(6).fill(345))
})

test("suspended audio saves up no strokes, and the next click brings it back", async () => {
  await tab.click("Play the rings")
  await wait(100)
  await tab.run(() => studio.suspend())
  await wait(3000)
  assert.equal((await starts()).length, 1)
  await tab.click("Full speed")
  await wait(1000)
  assert.deepEqual(gaps(await starts()).slice(1), Array(8).fill(115))
})

test("a browser with no Web Audio says so, and the puzzle can still be solved", async () => {
  await tab.run(() => { delete window.AudioContext })
  await solveFirstPuzzle()
  await wait(1000)
  const shown = await tab.run(() => {
    return [...document.querySelectorAll("[role=alert], .prompt strong")].map(it => it.textContent)
  })

  assert.deepEqual(shown, ["There it is.", "This browser can’t make sound, but you can play by eye."])
})

test("the mallets don't wait for sound in a browser that has none", async () => {
  await tab.run(() => { delete window.AudioContext })
  await tab.click("Play the rings")
  await wait(80 + 6 * 115 + 50)
  assert.equal(await tab.run(() => document.querySelector(".key.is-struck")?.textContent), "3")
})

const setDelay = ms => tab.run(time => studio.setDelay(time), ms)
const watch = ms => tab.run(time => studio.watch(time), ms)

const picture = () => tab.run(() => {
  const bar = document.querySelector(".key.is-struck")?.textContent ?? "no bar"
  const mallet = ["outer", "inner"].find(player => document.querySelector(`.${player}.is-down`))
  return `${bar}, ${mallet ?? "no mallet"}`
})

// How long after its start each stroke lit up. They have to be the loop's strokes, in order.
async function lags(lit) {
  assert.deepEqual(lit.map(stroke => stroke.bar), firstLoop.split(" ").slice(0, lit.length))
  const times = await starts()
  return lit.map((stroke, index) => Math.round(stroke.at - times[index]))
}

test("the picture waits for the delay that's reported, and the sound doesn't", async () => {
  await setDelay(230)
  await tab.click("Play the rings")
  for (const [time, expected] of [[250, "no bar, no mallet"], [120, "5, outer"], [110, "11, inner"]]) {
    await wait(time)
    assert.equal(await picture(), expected)
  }

  assert.deepEqual((await starts()).slice(0, 3).map(Math.round), [80, 195, 310])
})

test("with no delay reported, each stroke lights up as it starts", async () => {
  await tab.click("Play the rings")
  const first = await watch(140)
  assert.equal(await picture(), "5, outer")
  assert.deepEqual(await lags([...first, ...await watch(7 * 115)]), Array(8).fill(0))
})

test("a pause puts out the strokes that are on their way", async () => {
  await setDelay(230)
  await tab.click("Play the rings")
  await wait(250)
  await tab.click("Pause the rings")
  assert.deepEqual(await watch(1000), [])
})

test("the picture follows a change in the delay, even for strokes that are on their way", async () => {
  await setDelay(50)
  await tab.click("Play the rings")
  const lit = await watch(320)
  await setDelay(300)
  lit.push(...await watch(430))
  await setDelay(230)
  lit.push(...await watch(200))
  assert.deepEqual(await lags(lit), [50, 50, 300, 300, 230, 230])
})

for (const stall of [40, 150, 500]) {
  test(`no stroke lights up early when delayed audio is held up for ${stall} ms`, async () => {
    await setDelay(230)
    await tab.click("Play the rings")
    const lit = await watch(350)
    await tab.run(time => studio.stallAudio(time), stall)
    lit.push(...await watch(1000 + stall))
    assert.ok(lit.length >= 8)
    assert.deepEqual((await lags(lit)).filter(lag => lag < 230), [])
  })
}

test("the delayed picture keeps an even pulse when the audio comes in large blocks", async () => {
  await tab.run(() => studio.setBlock(73))
  await setDelay(230)
  await tab.click("Play the rings")
  assert.deepEqual(await lags(await watch(1200)), Array(8).fill(230))
})
