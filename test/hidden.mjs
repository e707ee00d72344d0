#!/usr/bin/env node
// Checks that hiding the page costs a hint nothing. A page test can't, since its timers keep time
// while it's hidden, where a browser slows or stops them.
import assert from "node:assert/strict"
import { setTimeout as sleep } from "node:timers/promises"
import { withBrowser } from "./chromium.mjs"

// This runs in the page.
function install() {
  window.player = {
    pressHint: () => find(".hint button").click(),
    hint: async () => (await see(".hint button:not([aria-busy])", 10_000)).textContent,
    async followFirstHint() {
      await openPiece("Auld Lang Syne")
      for (let presses = 0; presses < 2; presses++) {
        await player.hint()
        player.pressHint()
      }

      await player.hint()
      return find(".verdict h2").textContent
    },
  }
}

// This runs in the page too. It acts out being hidden for an hour during some of the page's timers.
// Such a timer may go off during that hour, or be frozen until it's over.
function hideAtRandom(seed) {
  const below = limit => (seed = (seed * 48271 + 11) % 2147483647) % limit
  const [setTimer, now] = [setTimeout, performance.now.bind(performance)]
  let isHidden = false
  async function setHidden(hidden) {
    isHidden = hidden
    document.dispatchEvent(new Event("visibilitychange", { bubbles: true }))
    await new Promise(resolve => setTimer(resolve))
  }

  window.hoursHidden = 0
  performance.now = () => now() + hoursHidden * 3_600_000
  Object.defineProperties(document, {
    hidden: { get: () => isHidden },
    visibilityState: { get: () => isHidden ? "hidden" : "visible" },
  })
  window.setTimeout = (goOff, ms) => setTimer(async () => {
    if (isHidden || below(10) > 0) return goOff()
    const isFrozen = below(2) === 0
    await setHidden(true)
    hoursHidden += 1
    if (!isFrozen) goOff()
    await new Promise(resolve => setTimer(resolve))
    await setHidden(false)
    if (isFrozen) goOff()
  }, ms)
}

const bestHint = "Make the marked move no clunks left"

async function openWithTwoClunks(openPage) {
  const tab = await openPage({ install })
  assert.equal(await tab.run("player.followFirstHint()"), "2 clunks")
  return tab
}

await withBrowser(async openPage => {
  for (const seed of [1, 2, 3]) {
    const tab = await openWithTwoClunks(openPage)
    await tab.run(`(${hideAtRandom})(${seed}); player.pressHint()`)
    assert.equal(await tab.run("player.hint()"), bestHint)
    assert(await tab.run("hoursHidden") > 0)
    await tab.close()
  }

  for (const delay of [0, 500]) {
    const tab = await openWithTwoClunks(openPage)
    await tab.run("player.pressHint()")
    await sleep(delay)
    await tab.hide()
    await sleep(12_000)
    assert(await tab.run("document.hidden"))
    await tab.show()
    assert.equal(await tab.run("player.hint()"), bestHint)
    await tab.close()
  }
})
