#!/usr/bin/env node
// Checks that hiding the page costs a hint nothing. A page test can't, since its timers keep time
// while it's hidden, where a browser slows or stops them.
import assert from "node:assert/strict"
import { setTimeout as sleep } from "node:timers/promises"
import { start } from "../slow/chromium.mjs"

// This runs in the page.
function install() {
  const find = selector => document.querySelector(selector)
  const pause = ms => new Promise(resolve => setTimeout(resolve, ms))
  async function waitFor(selector) {
    const began = Date.now()
    do await pause(20); while (!find(selector) && Date.now() - began < 10_000)
    return find(selector)
  }

  window.player = {
    pressHint: () => find(".hint button").click(),
    hint: async () => (await waitFor(".hint button:not([aria-busy])"))?.textContent,
    async followFirstHint() {
      await waitFor("[role=tab]")
      const tabs = [...document.querySelectorAll("[role=tab]")]
      tabs.find(tab => tab.textContent === "Auld Lang Syne").click()
      for (let presses = 0; presses < 2; presses++) {
        await player.hint()
        player.pressHint()
      }

      await player.hint()
      return find(".verdict h2").textContent
    },
  }
}

// This runs in the page too. It acts out being hidden for an hour during some of the page's timers.
// Such a timer may go off during that hour, or be frozen until it's over.
function hideAtRandom(seed) {
  const below = limit => (seed = (seed * 48271 + 11) % 2147483647) % limit
  const [setTimer, now] = [setTimeout, performance.now.bind(performance)]
  let isHidden = false
  async function setHidden(hidden) {
    isHidden = hidden
    document.dispatchEvent(new Event("visibilitychange", { bubbles: true }))
    await new Promise(resolve => setTimer(resolve))
  }

  window.hoursHidden = 0
  performance.now = () => now() + hoursHidden * 3_600_000
  Object.defineProperties(document, {
    hidden: { get: () => isHidden },
    visibilityState: { get: () => isHidden ? "hidden" : "visible" },
  })
  window.setTimeout = (goOff, ms) => setTimer(async () => {
    if (isHidden || below(10) > 0) return goOff()
    const isFrozen = below(2) === 0
    await setHidden(true)
    hoursHidden += 1
    if (!isFrozen) goOff()
    await new Promise(resolve => setTimer(resolve))
    await setHidden(false)
    if (isFrozen) goOff()
  }, ms)
}

const bestHint = "Make the marked move no clunks left"
const browser = await start(process.env.SITE ?? "site/tmp/site")

async function openWithTwoClunks() {
  const tab = await browser.openTab()
  await tab.load()
  assert.equal(await tab.run(`(${install})(); player.followFirstHint()`), "2 clunks")
  return tab
}

try {
  for (const seed of [1, 2, 3]) {
    const tab = await openWithTwoClunks()
    await tab.run(`(${hideAtRandom})(${seed}); player.pressHint()`)
    assert.equal(await tab.run("player.hint()"), bestHint)
    assert(await tab.run("hoursHidden") > 0)
    await tab.close()
  }

  for (const delay of [0, 500]) {
    const tab = await openWithTwoClunks()
    await tab.run("player.pressHint()")
    await sleep(delay)
    await tab.hide()
    await sleep(12_000)
    assert(await tab.run("document.hidden"))
    await tab.show()
    assert.equal(await tab.run("player.hint()"), bestHint)
    await tab.close()
  }
} finally {
  await browser.stop()
}
