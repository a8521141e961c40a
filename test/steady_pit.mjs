#!/usr/bin/env node
// The picture stays put as a lesson's figures come and go, with scrollbars that take up room.
import assert from "node:assert/strict"
import { check } from "./lib/chromium.mjs"
import { aimAt, expectNoFigures } from "./lib/figures.mjs"

const picture = browser => browser.run(() => document.querySelector("canvas").getBoundingClientRect().toJSON())

await check("the mouse doesn't move the picture in a tall, narrow window", async browser => {
  await browser.resize(600, 600)
  await browser.openGame()
  assert((await picture(browser)).width < 600, "this browser's scrollbars take up no room")
  for (const [width, height] of [[600, 1250], [600, 1300], [520, 1200]]) {
    await browser.resize(width, height)
    const before = await picture(browser)
    await aimAt(browser, 0, 150)
    assert.deepEqual(await picture(browser), before)
    await browser.moveMouse({ x: 1, y: 1 })
    await expectNoFigures(browser)
    assert.deepEqual(await picture(browser), before)
  }
})

// A page that changes its length can gain a scrollbar, be centered anew, or lose its place if it's
// scrolled to the foot. Windows just taller and just shorter than the page show all three.
for (const font of [16, 19, 24]) {
  await check(`at ${font} pixels, no aim moves the picture in a window near the page's height`, async browser => {
    await browser.setFontSize(font)
    await browser.openGame()
    await browser.run(() => document.querySelector("canvas").focus())
    for (const width of [320, 390, 520, 600, 640, 760, 900, 961, 1160]) {
      await browser.resize(width, 520)
      const length = await browser.run(() => document.documentElement.scrollHeight)
      for (const height of [length + 20, length - 60]) {
        await browser.resize(width, height)
        for (const isFinger of [false, true]) {
          const where = `${width} by ${height}, by ${isFinger ? "a finger" : "the keys"}`
          await browser.run(() => scrollTo(0, 0))
          let before = await picture(browser)
          await (isFinger ? browser.tap(await browser.pixelOf(0, 150)) : browser.pressKey("ArrowDown"))
          await browser.sees(isFinger ? "Bury here" : "Chance of a find")
          assert.deepEqual(await picture(browser), before, `the figures came in ${where}`)

          // Above a phone's width, "Bury here" may take a row of its own, for which no room is kept.
          if (!isFinger || width <= 600) await browser.run(() => scrollTo(0, 10_000))
          before = await picture(browser)
          await browser.pressKey("Escape")
          await expectNoFigures(browser)
          assert.deepEqual(await picture(browser), before, `the figures went in ${where}`)
        }
      }
    }
  })
}
