#!/usr/bin/env node
// Returns to a match in the harder cases: with storage really full, with two tabs of one id, and after
// a crash.
import assert from "node:assert/strict"
import { setTimeout as sleep } from "node:timers/promises"
import { expectSoon, serve, withBrowser } from "./lib/chromium.mjs"
import { look, shoot, startMatch } from "./lib/game.mjs"

const site = await serve(process.env.SITE)

// Gives a tab that's on its second visit, with another site in between.
async function secondVisit(browser) {
  const tab = await browser.newTab()
  await tab.enter(site.game)
  await startMatch(tab, "Free play")
  await tab.enter(site.elsewhere)
  await tab.enter(site.game)
  return tab
}

const cases = {
  async "with no room anywhere, only the visit that has the shot plays on"(browser) {
    const tab = await secondVisit(browser)
    for (const area of ["sessionStorage", "localStorage"]) await tab.fill(area)
    await shoot(tab)
    const left = await look(tab)
    assert.ok(await tab.go(-2))
    await expectSoon(() => tab.texts("footer strong, footer button"), ["This match can’t go on"])
    await tab.reload()
    await expectSoon(() => tab.texts("footer strong, footer button"), ["This match can’t go on"])
    assert.ok(await tab.go(2))
    assert.deepEqual(await look(tab), left)
    await shoot(tab)
  },

  async "with session storage full, the spare has the shot"(browser) {
    const tab = await secondVisit(browser)
    await tab.fill("sessionStorage")
    await shoot(tab)
    const left = await look(tab)
    for (const arrive of [() => tab.reload(), () => tab.go(-2)]) {
      await arrive()
      await expectSoon(() => look(tab), left)
    }
  },

  async "another tab's spare makes way, and that tab keeps its match"(browser) {
    const [other, tab] = [await secondVisit(browser), await secondVisit(browser)]
    await shoot(other)
    const itsOwn = await look(other)
    await tab.fill("localStorage")
    await shoot(tab)
    const left = await look(tab)
    assert.deepEqual(await tab.texts("[role=alert]"), [])
    await tab.go(-2)
    await expectSoon(() => look(tab), left)
    await other.reload()
    assert.deepEqual(await look(other), itsOwn)
  },

  async "a tab that's duplicated from another page parts from its twin"(browser) {
    const tab = await secondVisit(browser)
    await tab.enter(site.icon)
    const twin = await tab.duplicate(site.game)
    await look(twin)
    await tab.go(-1)
    await shoot(twin, 2)
    await tab.reload()
    await shoot(tab)
    await twin.reload()
    assert.deepEqual([(await look(tab)).shots, (await look(twin)).shots], [1, 2])
  },

  async "a duplicate is told from its original just after a jump through the history"(browser) {
    const tab = await secondVisit(browser)
    await tab.go(-2)
    await sleep(500)
    const duplicate = await tab.duplicate(site.game)
    const itsOwn = await look(duplicate)
    await duplicate.enter(site.icon)
    await shoot(tab)
    await duplicate.enter(site.game)
    assert.deepEqual(await look(duplicate), itsOwn)
  },

  async "what's played after a crash reaches a visit from before it"(browser) {
    const tab = await secondVisit(browser)
    for (let i = 0; i < 2; i++) {
      await tab.crash()
      await shoot(tab)
    }

    const left = await look(tab)
    assert.ok(await tab.go(-2))
    await expectSoon(() => look(tab), left)
  },

  async "the computer's old plan is dropped with the old match"(browser) {
    const tab = await browser.newTab()
    await tab.enter(site.game)
    for (const key of [["ArrowUp", 38], [" ", 32, " "]]) await tab.press(...key)
    await tab.enter(site.elsewhere)
    await tab.enter(site.game)
    const left = await startMatch(tab, "6 games")
    assert.ok(await tab.go(-2))
    await sleep(1500)
    assert.deepEqual(await look(tab), left)
  },
}

for (const [title, run] of Object.entries(cases)) {
  console.log(title)
  await withBrowser(run)
}
