#!/usr/bin/env node
// Records what the built page plays, through Chromium's own Web Audio, and checks that a chord's
// sounds start together and don't distort.
import assert from "node:assert/strict"
import { withBrowser } from "./chromium.mjs"

const fourHammers =
  "xx.........xxx...D.E.F...xR..C.....G..R...H.H.H.H...R..A.....e..Rx...B.c.d...xxx.........xx"

// This runs in the page. It strikes sixteen beats at the fastest tempo.
async function record(code) {
  let context, now = 0, starts = []
  window.AudioContext = class extends OfflineAudioContext {
    constructor() { context = super(2, 10 * 48_000, 48_000) }
    async resume() {}
    // A real clock moves on between two readings.
    get currentTime() { return now += 1 / 48_000 }
  }

  const begin = AudioBufferSourceNode.prototype.start
  AudioBufferSourceNode.prototype.start = function (when) {
    starts.at(-1).push(when)
    begin.call(this, when)
  }

  await openLink(code)
  for (let beat = 0; beat < 16; beat++) {
    now = 0.5 + beat / 2
    starts.push([])
    find(`#ruler-${beat}`).click()
    await frame()
  }

  const sound = await context.startRendering()
  const loudest = samples => samples.reduce((peak, sample) => Math.max(peak, Math.abs(sample)), 0)
  return { starts, peak: Math.max(...[0, 1].map(ear => loudest(sound.getChannelData(ear)))) }
}

const threeHammers = fourHammers.replace("H", ".")
await withBrowser(async openPage => {
  for (const [floor, chord, count] of [
    [fourHammers, "A", 1],
    [fourHammers, "(FA)", 2],
    [fourHammers, "(CEGc)", 4],
    [fourHammers, "(DFAd)", 4],
    [fourHammers, "(Bcde)", 4],
    [threeHammers, "(CFAc)", 4],
  ]) {
    const tab = await openPage()
    const { starts, peak } = await tab.run(`(${record})("${floor}-${chord.repeat(16)}-3")`)
    console.log(chord, "peaks at", peak.toFixed(2))
    assert(starts.every(times => times.length === count && new Set(times).size === 1))

    // One note peaks at about 0.7. Much more would mean that the limiter is squashing the chord.
    assert(0.2 < peak && peak < 0.8, `${chord} peaks at ${peak}`)
    await tab.close()
  }
})
