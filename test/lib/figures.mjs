// What the scripts about a lesson's figures share.
import assert from "node:assert/strict"
import { readFileSync } from "node:fs"

// The careful keeper's Itri at the dusk of night 5, as an earlier build saved her.
export const itriAtDusk5 = readFileSync(new URL("itri_at_dusk_5.json", import.meta.url), "utf8")

export async function aimAt(browser, bearing, cm) {
  await browser.moveMouse(await browser.pixelOf(bearing, cm))
  await browser.until(() => document.querySelector(".lesson-figures") != null)
}

// The keys' aim stays as the window changes. A far, deep beetle has the widest figures.
export async function aimByKeys(browser) {
  await browser.run(() => document.querySelector("canvas").focus({ preventScroll: true }))
  for (const key of ["3", ...Array(18).fill("ArrowDown")]) await browser.pressKey(key)
  await browser.sees("straight ahead, 3.0 m")
}

export async function expectNoFigures(browser) {
  await browser.until(() => document.querySelector(".lesson-figures") == null)
}

const overlap = (a, b) => a.left < b.right && b.left < a.right && a.top < b.bottom && b.top < a.bottom

// A grown kit's ears reach this far up the picture's 620 units, and all of the pit is lower still.
const highestEar = 135

// `least` is the smallest font that the figures may have, in pixels.
export async function expectFiguresClear(browser, least, where) {
  const { picture, figures, lines, others } = await browser.run(() => {
    const all = selector => [...document.querySelectorAll(selector)]
    const box = part => part.getBoundingClientRect().toJSON()
    return {
      picture: all("canvas").map(box)[0],
      figures: all(".lesson-figures").map(box)[0],
      lines: all(".lesson-figures > *").map(line => {
        const text = document.createRange()
        text.selectNodeContents(line)
        return { ...box(text), font: parseFloat(getComputedStyle(line).fontSize) }
      }),
      others: all("h1, .night, .beetles li, .belly, .refused-save, .controls, .notebook").map(part => ({
        ...box(part),
        name: part.ariaLabel ?? part.innerText,
      })),
    }
  })

  const ground = { ...picture, top: picture.top + (picture.height * highestEar) / 620 }
  assert(!overlap(figures, ground), `${where}: the figures cover the kit or the pit`)
  for (const other of others) assert(!overlap(figures, other), `${where}: the figures run into "${other.name}"`)

  assert.equal(lines.length, 4)
  for (const { left, right, bottom, font } of lines) {
    assert(picture.left <= left && right <= picture.right && bottom <= figures.bottom, `${where}: a line is cut off`)
    assert(font >= least - 0.01, `${where}: a line is only ${font} pixels`)
  }
}
