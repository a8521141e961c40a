#!/usr/bin/env node
// The picture stays put as a lesson's figures come and go, with scrollbars that take up room.
import assert from "node:assert/strict"
import { check } from "./lib/chromium.mjs"
import { aimAt, expectNoFigures } from "./lib/figures.mjs"

const picture = browser => browser.run(() => document.querySelector("canvas").getBoundingClientRect().toJSON())

await check("the mouse doesn't move the picture in a tall, narrow window", async browser => {
  await browser.resize(600, 600)
  await browser.openGame()
  assert((await picture(browser)).width < 600, "this browser's scrollbars take up no room")
  for (const [width, height] of [[600, 1250], [600, 1300], [520, 1200]]) {
    await browser.resize(width, height)
    const before = await picture(browser)
    await aimAt(browser, 0, 150)
    assert.deepEqual(await picture(browser), before)
    await browser.moveMouse({ x: 1, y: 1 })
    await expectNoFigures(browser)
    assert.deepEqual(await picture(browser), before)
  }
})
