#!/usr/bin/env node
// Checks the layout's rules in far more windows than a page test has time for.
import assert from "node:assert/strict"
import { withBrowser } from "./chromium.mjs"

const widths = [320, 390, 480, 568, 667, 800, 821, 900, 1024, 1081, 1140, 1160, 1200, 1366, 1920]
const heights = [320, 375, 450, 650, 768, 1194]

// This runs in the page. A strip runs right across the window, or right down it, clear of anything
// that keeps a swipe for itself. It returns the widest strip, at the worst scroll position.
function narrowestStrip() {
  const traps = all("*")
    .filter(element => !/auto|manipulation|pan-y/.test(getComputedStyle(element).touchAction))

  function widestGap(spans, size) {
    let widest = 0, reached = 0
    for (const [from, to] of [...spans.sort((a, b) => a[0] - b[0]), [size, size]]) {
      widest = Math.max(widest, from - reached)
      reached = Math.max(reached, to)
    }

    return widest
  }

  let narrowest = Infinity
  for (let top = 0; top <= document.documentElement.scrollHeight - innerHeight; top++) {
    scrollTo({ top, behavior: "instant" })
    const boxes = traps.map(trap => trap.getBoundingClientRect())
      .filter(box => box.bottom > 0 && box.top < innerHeight)
    narrowest = Math.min(narrowest, Math.max(
      widestGap(boxes.map(box => [box.left, box.right]), innerWidth),
      widestGap(boxes.map(box => [box.top, box.bottom]), innerHeight),
    ))
  }

  return narrowest
}

// This runs in the page too.
function install() {
  Object.assign(window, {
    async type(letters) {
      for (const key of letters) {
        find(".beats").dispatchEvent(new KeyboardEvent("keydown", { key, bubbles: true }))
        await see("#score")
      }
    },
    measure: () => ({
      scoreTop: find("#score").getBoundingClientRect().top + scrollY,
      pageHeight: document.documentElement.scrollHeight,
      cutOff: find(".report").scrollHeight - find(".report").clientHeight,
    }),
  })
}

// After the first step of a story, none may move the score. Between them they show all that the
// report can say. A jump to a beat is there because the next note rewinds it.
const stories = [
  [
    `openPiece("Your tune")`,
    `click("#cell-0-c")`,
    `click("#cell-0-e", "#cell-0-g").then(() => see(".remedies button"))`,
    `click(".hint button").then(() => see(".hint :disabled:not([aria-busy])"))`,
    `type("cdefgab".repeat(9)).then(() => see("#cell-63-c"))`,
    `click("#ruler-60")`,
  ],
  [
    `openPiece("Ode to Joy").then(() => click("#cell-1-e", ".hint button", ".hint small"))`,
    `click("#cell-1-e").then(() => see("nav .star"))`,
  ],
  [
    `click(".swing", "[aria-label=Slower]", "[aria-label='Add a robot']").then(() => see(".crew"))`,
    `click("#cell-0-c", "#cell-0-d").then(() => see(".remedies button"))`,
  ],
]

const faults = []

async function checkWindows(tab, hasTouch) {
  async function inEachWindow(expression) {
    const answers = new Map()
    for (const width of widths) {
      for (const height of heights) {
        await tab.resize(width, height)
        const place = `${width} by ${height} with ${hasTouch ? "a touch screen" : "a mouse"}`
        answers.set(place, await tab.run(expression))
      }
    }

    return answers
  }

  for (const [place, strip] of await inEachWindow(`(${narrowestStrip})()`)) {
    if (strip < 40) faults.push(`${place} has only ${strip} px to swipe`)
  }

  for (const story of stories) {
    let earlier
    for (const step of story) {
      await assert.doesNotReject(tab.run(`${step}.then(() => see("#score"))`), step)
      const layouts = await inEachWindow("measure()")
      for (const [place, { scoreTop, pageHeight, cutOff }] of layouts) {
        const blame = what => faults.push(`${step} ${what} px, at ${place}`)
        const before = (earlier ?? layouts).get(place)
        if (scoreTop !== before.scoreTop) blame(`moves the score ${scoreTop - before.scoreTop}`)
        if (cutOff > 0) blame(`cuts off the report by ${cutOff}`)

        // That would move the score too, if the page were scrolled to its end.
        if (pageHeight < before.pageHeight) blame(`shortens the page ${before.pageHeight - pageHeight}`)
      }

      earlier = layouts
    }
  }
}

await withBrowser(async openPage => {
  for (const hasTouch of [true, false]) {
    const tab = await openPage({ hasTouch, install })
    await checkWindows(tab, hasTouch)
    await tab.close()
  }
})

assert(faults.length === 0, `${faults.length} faults:\n${faults.join("\n")}`)
