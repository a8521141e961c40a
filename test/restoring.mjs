#!/usr/bin/env node
// A crash takes the browser's local storage back to an earlier state, and Stet then restores the
// save from a copy. This tries every such pair of states in a short story, with a restore that's as
// slow as the check likes. Until it's over, the page mustn't ask about a game or save over one.
import assert from "node:assert/strict"
import { setTimeout as sleep } from "node:timers/promises"
import { check, saveKeyIn } from "./lib/chromium.mjs"

const link = "/?kit=7"

// After each step, `news` shows, and the link should ask about the kit that's `atStake`, if any.
const story = [
  { address: "/", presses: ["Hand-feed"], news: "Itri takes", atStake: "Itri" },
  { address: "/", presses: ["Diary", "Start over", "Take a new kit"], news: "Tiziri is an orphan", atStake: "Tiziri" },
  { address: link, presses: ["Take a new kit"], news: "Sahel is an orphan", atStake: null },
  { address: "/", presses: ["Hand-feed"], news: "Sahel takes", atStake: "Sahel" },
]

const saveIn = state => state[saveKeyIn(state)]

// Returns what was stored before each step.
async function play(browser, steps) {
  const states = []
  for (const { address, presses, news } of steps) {
    await browser.openGame(address)
    states.push(await browser.stored())
    for (const label of presses) await browser.press(label)
    await browser.sees(news)
    await sleep(1000)
  }

  return states
}

// This runs in the page, and keeps the copy's database from opening until `restore` is called.
function holdTheRestore() {
  const isReleased = new Promise(resolve => (window.restore = resolve))
  const open = IDBFactory.prototype.open
  IDBFactory.prototype.open = function (name, ...rest) {
    const request = open.call(this, name, ...rest)
    if (!name.includes("unsent")) return request
    request.addEventListener("success", event => {
      if (!event.isTrusted) return
      event.stopImmediatePropagation()
      window.isHeld = true
      isReleased.then(() => request.dispatchEvent(new Event("success")))
    })

    return request
  }
}

async function openAfterCrash(browser, state, address, meanwhile = async () => {}) {
  await browser.goTo("/empty")
  await browser.run(state => (localStorage.clear(), void Object.assign(localStorage, state)), state)
  const hold = await browser.send("Page.addScriptToEvaluateOnNewDocument", { source: `(${holdTheRestore})()` })
  await browser.openGame(address)
  await browser.send("Page.removeScriptToEvaluateOnNewDocument", hold)
  await browser.until(() => window.isHeld)
  await meanwhile()
  await sleep(300)
  assert.equal(await browser.question(), null, "it asked too soon")
  assert.equal(saveIn(await browser.stored()), saveIn(state), "it saved too soon")
  await browser.run(() => window.restore())
}

for (const [index, { news, atStake }] of story.entries()) {
  await check(`whatever a crash took, a link goes by the save in which "${news}"`, async browser => {
    const states = await play(browser, story.slice(0, index + 1))
    const latest = saveIn(await browser.stored())
    for (const state of states) {
      await openAfterCrash(browser, state, link)
      await browser.sees(news)
      if (atStake) {
        await browser.sees(`your diary of ${atStake} won't be kept`)
        await browser.press("Cancel")
      }

      await browser.until(() => location.search == "")
      assert.equal(await browser.question(), null)
      assert.equal(saveIn(await browser.stored()), latest)
    }

    if (!atStake) return
    await openAfterCrash(browser, states.at(-1), link)
    await browser.press("Take a new kit")
    await browser.sees("Sahel is an orphan")
  })
}

await check("nothing that's pressed before the save is back can replace it", async browser => {
  const [nothing] = await play(browser, story.slice(0, 1))
  const latest = saveIn(await browser.stored())
  for (const [address, presses] of [[link, ["Hand-feed"]], ["/", story[1].presses]]) {
    await openAfterCrash(browser, nothing, address, async () => {
      for (const label of presses) await browser.press(label)
    })

    await browser.sees("Itri takes")
    await sleep(300)
    assert.equal(saveIn(await browser.stored()), latest)
  }
})

await check("with nothing to restore, a move that had to wait is made, and no question comes", async browser => {
  await openAfterCrash(browser, {}, link, () => browser.press("Hand-feed"))
  await browser.sees("Sahel takes")
  await browser.until(() => location.search == "")
  assert.equal(await browser.question(), null)
})
