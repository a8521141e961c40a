#!/usr/bin/env node
// A lesson's figures, with the browser's font size turned up.
import { check } from "./lib/chromium.mjs"
import { aimAt, aimByKeys, expectFiguresClear, itriAtDusk5 } from "./lib/figures.mjs"

for (const [width, height] of [[640, 900], [820, 1180]]) {
  await check(`at 24 pixels the figures are clear in ${width} by ${height}, on nights 1 and 5`, async browser => {
    await browser.setFontSize(24)
    await browser.resize(width, height)
    await browser.openGame()
    await aimAt(browser, 0, 150)
    await expectFiguresClear(browser, 18, "night 1")

    await browser.openSave(itriAtDusk5)
    await browser.press("Practice tonight")
    await browser.sees("Night 5 · Practice")
    await aimAt(browser, 0, 150)
    await expectFiguresClear(browser, 18, "night 5")
  })
}

// Each layout's narrowest and widest windows are here, and others close enough to meet any font's.
const widths = [320, 360, 430, 600, 601, 960, 961, 1920]
for (let width = 620; width <= 1300; width += 20) widths.push(width)

const lateSave = JSON.parse(itriAtDusk5)
lateSave.past = Array(99).fill(lateSave.past[0])
lateSave.tonight.plan = "practice"

for (const [state, save] of [["on night 100", JSON.stringify(lateSave)], ["beside a refused save's message", "nonsense"]]) {
  await check(`at every font size the figures are clear in any window, ${state}`, async browser => {
    await browser.openSave(save)
    await browser.sees(save == "nonsense" ? "couldn't be read" : "Night 100 · Practice")
    await aimByKeys(browser)
    for (let font = 16; font <= 24; font++) {
      await browser.setFontSize(font)
      for (const [index, width] of widths.entries()) {
        const height = [400, 600, 760, 1200][(index + font) % 4]
        await browser.resize(width, height)
        const isPhone = width <= 600 || (width <= 960 && height <= 500)
        await expectFiguresClear(browser, font * (isPhone ? 0.85 : 0.75), `${font} pixels in ${width} by ${height}`)
      }
    }
  })
}
