#!/usr/bin/env node
// Tabs are played in, left, returned to and duplicated at random. Whenever one shows the game, it
// has to show the match as that tab last left it. To try other walks, pass their seeds.
import assert from "node:assert/strict"
import { expectSoon, serve, withBrowser } from "./lib/chromium.mjs"
import { look, shoot, startMatch } from "./lib/game.mjs"

const site = await serve(process.env.SITE)
let cachedReturns = 0

async function wander(browser, seed) {
  const pick = choices => {
    seed = seed * 48271 % 2147483647
    return choices[seed % choices.length]
  }

  const first = await browser.newTab()
  await first.enter(site.game)
  const lastLeft = new Map([[first, await startMatch(first, "Free play")]])

  const play = async tab => {
    const button = pick([...(await look(tab)).buttons, "", "", ""])
    if (button) await tab.click(button)
    else if ((await look(tab)).shots < 10) await shoot(tab)
    else await startMatch(tab, "Free play")
    lastLeft.set(tab, await look(tab))
  }

  // It goes to any other visit in the history, by one jump or a page at a time.
  const travel = async tab => {
    const { currentIndex, entries } = await tab.history()
    const steps = pick(entries.flatMap((entry, i) => entry.url === site.game && i !== currentIndex ? [i - currentIndex] : []))
    if (!steps) return
    let isCached
    for (const step of pick([[steps], Array(Math.abs(steps)).fill(Math.sign(steps))])) isCached = await tab.go(step)
    if (isCached) cachedReturns++
  }

  const leave = async tab => {
    await tab.enter(pick([site.icon, site.elsewhere, site.elsewhere]))
    await tab.enter(site.game)
  }

  const reload = tab => tab.reload()
  const duplicate = async tab => {
    if (lastLeft.size < 3) lastLeft.set(await tab.duplicate(site.game), lastLeft.get(tab))
  }

  const steps = []
  while (steps.length < 40) {
    const tab = pick([first, ...lastLeft.keys()])
    const step = pick([play, play, play, travel, travel, travel, leave, leave, reload, duplicate])
    steps.push(`${step.name} ${[...lastLeft.keys()].indexOf(tab)}`)
    await step(tab)
    await expectSoon(() => look(tab), lastLeft.get(tab), `the match is another after: ${steps.join(", ")}`)
  }
}

for (const seed of process.argv.length > 2 ? process.argv.slice(2).map(Number) : [1, 2]) {
  await withBrowser(browser => wander(browser, seed))
}

assert.ok(cachedReturns > 0, "no visit came out of the back/forward cache")
