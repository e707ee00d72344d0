#!/usr/bin/env node
// Times the page on crowded floors. Run it on an idle machine: stet build && slow/stalls.mjs
//
// It plays 54 designs, in about six minutes. On a four-core server, the longest stalls were 0.23 s on
// opening a link and 0.17 s on an edit, and the slowest hint took 8.1 s.
import assert from "node:assert/strict"
import { readFileSync } from "node:fs"
import { withBrowser } from "../test/chromium.mjs"

// The planner's tests use these too.
const listing = readFileSync(new URL("../site/src/planning/hard_designs.txt", import.meta.url), "utf8")
const hardDesign = name => listing.match(RegExp(`^${name} (.+)$`, "m"))[1]

const knownDesigns = [
  hardDesign("crowded_at_30"),
  hardDesign("crowded_at_45"),
  // These came of mutating designs to make their plans as slow as possible.
  "Fx...xx..R.H.xcx....R.x...x...RRx.x.x.D......Ex.x.R..dx.x.xeR...x.G....CA.B..H...x...xx..x.-FDCCCGGB.BcBAEG..BeeeecAAG.CCEBAGGEFFFGFFFDDFDFAFGEDGDCCCCcCCCCD-10",
  "...x.x....EBx..Rx...x..Rx.CR.xAH..x....R..Hx....Fx......xd...xGc..xD..R.x.H..R......Hx...xe-.GAAdGG.d.GF.dcEdGA.cCCACDd.FeEDDAAG..AA.EGcdDF.eG..CcCF........-7",
  "xxR....R.RBe.x.xxx...G..R.xR.F..Hx......xx..A..x..R.........x.x...xxxd...xc.C.E....H.x.xxDx-DcdGGcAcEeDcGBCcBFdF.BDE.AAc.Fc.CCFDBeEc.edAECABedEdGDFCFEECdACd-3",
]

const fullChords = "(CEGc)(DFAd)(EGBe)(CFAc)".repeat(16)
const chordDesigns = [
  ...knownDesigns.map(code => code.replace(/-.*-/, `-${fullChords}-`)),
  // These use nearly all the steps that the melody may, and then all that the harmony may.
  "H.....cH..A.R..x..x...RxG...xd.DE...xe....x.x.x..R.R...x..H....xRB...C.FRx..xxx.x.x...xx...-(CDcd)(DEAe)(DA)(DFAB)(CBce)(CDEd)(DBce)(FGBd)(Fc)(DEFd)(DEBd)(CA)(EB)(CD)(EFAc)(ABce)(CEAe)(CDAd)(De)(DF)(de)(EF)(CAde)(Ce)(GB)(DE)(EFAc)(Ee)(DFce)(DEce)(Cc)(DEGA)(EB)(FGAc)(Bd)(Gc)(EFGA)(EG)(EABc)(DEcd)(Gd)(DFAc)(CEAd)(DF)(DEFd)(EBde)(Dcde)(GB)(Dc)(EFAB)(FB)(Gc)(CGBd)(CFAc)..(CGBc)(DEFe)(GB)(DBde)(Ac)(CG)(CB).-11",
  ".x..dDx...xx.xHx......x....Hx...x.R.....F.R.x.BCR...........AR.G.x.x.R.xEe.x...HxRxc..x..x.-(AB)(CFAe)(Ce)(cd)(CFBd)(Gcde)(Gd)(Ae)(EBce)(Dd)(DA)(Ee)(GB)(Dd)(ce)(Ecde)(FGBe)(CDEB)(DB)(DEBd)(CEGB)(DEde)(EFGd)(Gcde)(CAce)(DA)(CGAc)(DFcd)(DEde)(CFBd)(DE)(CEAB)(CFAc)(DBde)(DGde)(CEBd)(CDEe).(DEFB)(DEFe)(CDAd)(Fd)(Ed)(CDAc)(FGde)(Cc)(DABc)(DEAc)(EFGc)(CEFG)(Dd)(Bd)(CEFe)(DEGd)(CFGB)(EGBd)(Cd)(FGcd)(FA)(EGde)(Cd)(CG)(DEde)(Fd)-8",
  // These run out of steps, and have their harmony salvaged.
  hardDesign("hard_passage_at_120"),
  hardDesign("hard_passage_at_30"),
  hardDesign("fragile_last_note"),
]

// The longest and slowest tune, with every robot and hammer, among enough crates to jam them.
function crowdedDesign(seed, parts) {
  const below = limit => (seed = (seed * 48271 + 11) % 2147483647) % limit
  const tiles = [...("CDEFGABcdeHHHHRRRRRR" + "x".repeat(18 + below(10))).padEnd(91, ".")]
  const floor = Array.from({ length: 91 }, () => tiles.splice(below(tiles.length), 1)[0])
  const notes = Array.from({ length: 64 }, () => {
    const unused = [..."CDEFGABcde"]
    const chord = Array.from({ length: parts }, () => unused.splice(below(unused.length), 1)[0])
    return parts > 1 ? `(${chord.join("")})` : chord[0]
  })
  return `${floor.join("")}-${notes.join("")}-12`
}

// This runs in the page.
function install() {
  // Does something, and returns the milliseconds until it was over and the most between two frames.
  async function time(act, isOver = () => true) {
    await frame()
    const began = performance.now()
    let last = began, stall = 0
    act()
    for (let framesAfter = 0; framesAfter < 2 && last - began < 15_000; ) {
      await frame()
      stall = Math.max(stall, performance.now() - last)
      last = performance.now()
      if (isOver()) framesAfter += 1
    }

    return { took: Math.round(last - began), stall: Math.round(stall) }
  }

  window.player = {
    open: code => time(() => location.hash = code, () => !location.hash),
    erase: () => time(() => all(".cell[aria-pressed=true]:not(.harmony)").pop().click()),
    pressHint: () => time(() => find(".hint button")?.click(), () => !find(".hint [aria-busy]")),
    promise: () => find(".hint small")?.textContent,
    melodyMisses: () => all(".clunk:not(.harmony)").length,
    misses: () => all(".misses li").map(miss => miss.textContent),
  }
}

const count = promise => promise.startsWith("no") ? 0 : parseInt(promise)

async function check(tab, code) {
  const times = {
    open: await tab.run(`player.open("${code}")`),
    erase: await tab.run("player.erase()"),
    hint: await tab.run("player.pressHint()"),
  }

  const promise = await tab.run("player.promise()")
  const melodyMisses = await tab.run("player.melodyMisses()")
  if (promise) times.move = await tab.run("player.pressHint()")
  const misses = await tab.run("player.misses()")
  console.log(code.slice(0, 13), JSON.stringify(times), promise ?? "no move")
  for (const [step, { stall }] of Object.entries(times)) {
    assert(stall <= 500, `${step} stalled for ${stall} ms on ${code}`)
  }

  assert(times.hint.took <= 10_000, `the hint took ${times.hint.took} ms on ${code}`)
  if (promise) assert.equal(misses.length, count(promise))
  assert(await tab.run("player.melodyMisses()") <= melodyMisses)
  await tab.reload()
  assert.deepEqual(await tab.run("player.misses()"), misses)
}

// A slow machine may stall for longer, but has the same plan, and a hint that's as prompt.
async function checkSlowly(tab, code) {
  await tab.run(`player.open("${code}")`)
  const misses = await tab.run("player.misses()")
  await tab.slowBy(3)
  await tab.reload()
  assert.deepEqual(await tab.run("player.misses()"), misses)
  const { took } = await tab.run("player.pressHint()")
  const promise = await tab.run("player.promise()")
  console.log("At a third of the speed, the hint took", took, promise)
  assert(took <= 10_000)
  await tab.run("player.pressHint()")
  assert.equal((await tab.run("player.misses()")).length, count(promise))
}

await withBrowser(async openPage => {
  const generated = (length, parts) => Array.from({ length }, (_, i) => crowdedDesign(i, parts))
  const straight = [...chordDesigns, ...generated(8, 4), ...generated(16, 1), ...knownDesigns]
  const swung = [...chordDesigns, ...knownDesigns].map(code => code + "s")
  for (const code of [...straight, ...swung]) {
    const tab = await openPage({ install })
    await check(tab, code)
    await tab.close()
  }

  await checkSlowly(await openPage({ install }), knownDesigns[0])
  await checkSlowly(await openPage({ install }), chordDesigns[0])
})
