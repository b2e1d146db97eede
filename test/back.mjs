#!/usr/bin/env node
// Going Back to an earlier visit gives the match as it was last left.
import assert from "node:assert/strict"
import { expectSoon, serve, withBrowser } from "./lib/chromium.mjs"
import { look, shoot, startMatch } from "./lib/game.mjs"

const site = await serve(process.env.SITE)

async function goBackTwice(browser, between, isReloaded) {
  const tab = await browser.newTab()
  await tab.enter(site.game)
  await startMatch(tab, "4 games")
  await tab.enter(between)

  const second = await browser.newTab()
  await second.enter(site.game)
  await startMatch(second, "6 games")
  await shoot(second)
  const itsOwn = await look(second)

  await tab.enter(site.game)
  await shoot(tab, 10)
  await tab.click("Next game")
  await shoot(tab, 2)
  const left = await look(tab)
  assert.deepEqual([left.game, left.shots, left.buttons], ["Game 2 of 4", 2, []])

  await tab.go(-1)
  assert.ok(await tab.go(-1), "the first visit should have been in the back/forward cache")
  if (isReloaded) await tab.reload()
  await expectSoon(() => look(tab), left)
  for (const words of ["Scorecard", "Replay game 1", "Close replay"]) await tab.click(words)

  await shoot(tab)
  await tab.enter(between)
  await tab.enter(site.game)
  const { game, shots } = await look(tab)
  assert.deepEqual([game, shots], ["Game 2 of 4", 3])
  await second.reload()
  assert.deepEqual(await look(second), itsOwn)
}

for (const [between, isReloaded] of [[site.icon, false], [site.elsewhere, false], [site.elsewhere, true]]) {
  await withBrowser(browser => goBackTwice(browser, between, isReloaded))
}
