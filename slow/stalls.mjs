#!/usr/bin/env node
// Times the page on crowded floors. Run it on an idle machine: stet build && slow/stalls.mjs
import assert from "node:assert/strict"
import { start } from "./chromium.mjs"

const knownDesigns = [
  "A...x.e.......x.xxR.d.....x.DRR..HxH.xECx..xF........x...x............x.xR.xB.R..GH..x....c-dcdeedeeecB.Bddcde.cBBABGGEDDFECEGGAGA..Bc.EFGCCCCDDEDFcBBceeeee-12",
  "Fe...xx..R.H..cx....R.x.x.x...RRx...x.D......Exxx.R..dx.x.xxR..Bx.G....CA....H...x...xx..x.-FDCCCGGB.BcBAFG..BeeeecABG.CCEBAGGEFFFGFFFDDFDFAFGEDCDCCCCCCCCCD-8",
]

// The longest and slowest tune, with every robot and hammer, among enough crates to jam them.
function crowdedDesign(seed) {
  const below = limit => (seed = (seed * 48271 + 11) % 2147483647) % limit
  const tiles = [...("CDEFGABcdeHHHHRRRRRR" + "x".repeat(18 + below(10))).padEnd(91, ".")]
  const floor = Array.from({ length: 91 }, () => tiles.splice(below(tiles.length), 1)[0])
  const notes = Array.from({ length: 64 }, () => "CDEFGABcde"[below(10)])
  return `${floor.join("")}-${notes.join("")}-12`
}

// This runs in the page.
function install() {
  const find = selector => document.querySelector(selector)
  const all = selector => [...document.querySelectorAll(selector)]
  const frame = () => new Promise(requestAnimationFrame)

  // Does something, and returns the milliseconds until it was over and the most between two frames.
  async function time(act, isOver = () => true) {
    await frame()
    const began = performance.now()
    let last = began, stall = 0
    act()
    for (let framesAfter = 0; framesAfter < 2 && last - began < 15_000; ) {
      await frame()
      stall = Math.max(stall, performance.now() - last)
      last = performance.now()
      if (isOver()) framesAfter += 1
    }

    return { took: Math.round(last - began), stall: Math.round(stall) }
  }

  window.player = {
    settle: () => time(() => {}, () => find(".verdict")),
    open: code => time(() => location.hash = code, () => !location.hash),
    erase: () => time(() => all(".cell[aria-pressed=true]").pop().click()),
    pressHint: () => time(() => find(".hint button")?.click(), () => !find(".hint [aria-busy]")),
    promise: () => find(".hint small")?.textContent,
    misses: () => all(".misses li").map(miss => miss.textContent),
  }
}

async function load(tab) {
  await tab.load()
  await tab.run(`(${install})(); player.settle()`)
}

async function check(tab, code) {
  await load(tab)
  const times = {
    open: await tab.run(`player.open("${code}")`),
    erase: await tab.run("player.erase()"),
    hint: await tab.run("player.pressHint()"),
  }

  const promise = await tab.run("player.promise()")
  if (promise) times.move = await tab.run("player.pressHint()")
  const misses = await tab.run("player.misses()")
  console.log(code.slice(0, 13), JSON.stringify(times), promise ?? "no move")
  for (const [step, { stall }] of Object.entries(times)) {
    assert(stall <= 500, `${step} stalled for ${stall} ms on ${code}`)
  }

  assert(times.hint.took <= 10_000, `the hint took ${times.hint.took} ms on ${code}`)
  if (promise) assert.equal(misses.length, parseInt(promise.replace("no", "0")))
  await load(tab)
  assert.deepEqual(await tab.run("player.misses()"), misses)
}

const browser = await start(process.env.SITE ?? "site/tmp/site")
try {
  for (const code of [...Array.from({ length: 16 }, (_, i) => crowdedDesign(i)), ...knownDesigns]) {
    const tab = await browser.openTab()
    await check(tab, code)
    await tab.close()
  }
} finally {
  await browser.stop()
}
