#!/usr/bin/env node
// A lesson's figures, with the browser's font size turned up.
import { check } from "./lib/chromium.mjs"
import { aimAt, expectFiguresClear, itriAtDusk5, openSave } from "./lib/figures.mjs"

for (const [width, height] of [[640, 900], [820, 1180]]) {
  await check(`at 24 pixels the figures are clear in ${width} by ${height}, on nights 1 and 5`, async browser => {
    await browser.setFontSize(24)
    await browser.resize(width, height)
    await browser.openGame()
    await aimAt(browser, 0, 150)
    await expectFiguresClear(browser, 18, "night 1")

    await openSave(browser, itriAtDusk5)
    await browser.press("Practice tonight")
    await browser.sees("Night 5 · Practice")
    await aimAt(browser, 0, 150)
    await expectFiguresClear(browser, 18, "night 5")
  })
}
