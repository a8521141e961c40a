#!/usr/bin/env node
// Opening a link after the browser has been killed.
import assert from "node:assert/strict"
import { setTimeout as sleep } from "node:timers/promises"
import { check } from "./lib/chromium.mjs"

async function expectQuestion(browser, name) {
  await browser.sees("Start over with kit 7?")
  assert.match(await browser.question(), new RegExp(`your diary of ${name} won't be kept`))
}

async function expectRescuedSahel(browser) {
  for (const text of ["Sahel is an orphan", "Night 1 · Practice", "16.6° off"]) await browser.sees(text)
  await sleep(500)
  assert.equal(await browser.question(), null)
}

async function takeSahel(browser) {
  await browser.press("Take a new kit")
  await expectRescuedSahel(browser)
  await browser.openGame(await browser.run(() => location.pathname + location.search))
  await expectRescuedSahel(browser)
}

async function startOver(browser) {
  for (const label of ["Diary", "Start over", "Take a new kit"]) await browser.press(label)
  await browser.sees("Tiziri is an orphan")
}

async function crashAndOpenLink(browser) {
  await sleep(1000)
  await browser.kill()
  await browser.start()
  await browser.openGame("/?kit=7")
}

await check("a link names the kit that was taken just before a crash, and a yes replaces it", async browser => {
  await browser.openGame()
  await browser.bury(0, 80)
  await sleep(10_000)
  await startOver(browser)
  await crashAndOpenLink(browser)
  await expectQuestion(browser, "Tiziri")
  await takeSahel(browser)
})

for (const answer of ["Cancel", "Take a new kit"]) {
  await check(`a link asks about a game that was begun just before a crash: ${answer}`, async browser => {
    await browser.openGame()
    await browser.bury(0, 80)
    await browser.until(() => !document.body.innerText.includes("is an orphan"))
    await crashAndOpenLink(browser)
    await expectQuestion(browser, "Itri")
    if (answer != "Cancel") return await takeSahel(browser)

    await browser.press("Cancel")
    await browser.sees("Itri is all ears.")
    const beetles = await browser.run(() => [...document.querySelectorAll(".beetles li")].map(it => it.ariaLabel))
    assert.deepEqual(beetles, ["Caught", ...Array(5).fill("To come")])
  })
}

await check("a crash with nothing saved leaves a first visit", async browser => {
  await browser.openGame()
  await crashAndOpenLink(browser)
  await expectRescuedSahel(browser)
  assert.deepEqual(await browser.run(() => Object.keys(localStorage).filter(key => key.endsWith("fennec"))), [])
  assert.equal(await browser.run(() => location.search), "?kit=7")
})
