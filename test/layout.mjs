#!/usr/bin/env node
// Checks the layout's rules in far more windows than a page test has time for.
import assert from "node:assert/strict"
import { start } from "../slow/chromium.mjs"

const widths = [320, 390, 480, 568, 667, 800, 821, 900, 1024, 1081, 1100, 1120, 1200, 1366, 1920]
const heights = [320, 375, 450, 650, 768, 1194]

// This runs in the page. A strip runs right across the window, or right down it, clear of anything
// that keeps a swipe for itself. It returns the widest strip, at the worst scroll position.
async function narrowestStrip() {
  while (!document.getElementById("floor")) await new Promise(requestAnimationFrame)
  const traps = [...document.querySelectorAll("*")]
    .filter(element => !/auto|manipulation|pan-y/.test(getComputedStyle(element).touchAction))

  function widestGap(spans, size) {
    let widest = 0, reached = 0
    for (const [from, to] of [...spans.sort((a, b) => a[0] - b[0]), [size, size]]) {
      widest = Math.max(widest, from - reached)
      reached = Math.max(reached, to)
    }

    return widest
  }

  let narrowest = Infinity
  for (let top = 0; top <= document.documentElement.scrollHeight - innerHeight; top++) {
    scrollTo({ top, behavior: "instant" })
    const boxes = traps.map(trap => trap.getBoundingClientRect())
      .filter(box => box.bottom > 0 && box.top < innerHeight)
    narrowest = Math.min(narrowest, Math.max(
      widestGap(boxes.map(box => [box.left, box.right]), innerWidth),
      widestGap(boxes.map(box => [box.top, box.bottom]), innerHeight),
    ))
  }

  return narrowest
}

const browser = await start(process.env.SITE ?? "site/tmp/site")
const faults = []
try {
  for (const hasTouch of [true, false]) {
    const tab = await browser.openTab()
    if (hasTouch) await tab.addTouchScreen()
    await tab.load()
    for (const width of widths) {
      for (const height of heights) {
        const place = `${width} by ${height} with ${hasTouch ? "a touch screen" : "a mouse"}`
        await tab.resize(width, height, hasTouch)
        const strip = await tab.run(`(${narrowestStrip})()`)
        if (!(strip >= 40)) faults.push(`${place} has only ${strip} px to swipe`)
      }
    }

    await tab.close()
  }
} finally {
  await browser.stop()
}

assert(faults.length === 0, `${faults.length} faults:\n${faults.join("\n")}`)
