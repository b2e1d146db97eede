#!/usr/bin/env node
// Every button can be read, in light and dark mode, with the warning up and in each dialog.
// It's a script since a page test can't ask for an element's colors.
import assert from "node:assert/strict"
import { serve, until, withBrowser } from "./lib/chromium.mjs"

// This runs in the page, and gives each button's name with its WCAG contrast ratio.
function contrasts() {
  const pen = new OffscreenCanvas(1, 1).getContext("2d")
  const paint = color => {
    pen.fillStyle = color
    pen.fillRect(0, 0, 1, 1)
    const [r, g, b] = [...pen.getImageData(0, 0, 1, 1).data]
      .map(byte => byte <= 10 ? byte / 255 / 12.92 : ((byte / 255 + 0.055) / 1.055) ** 2.4)
    return 0.2126 * r + 0.7152 * g + 0.0722 * b + 0.05
  }

  const paintBehind = element => {
    if (element.parentElement) paintBehind(element.parentElement)
    return paint(getComputedStyle(element).backgroundColor)
  }

  return [...document.querySelectorAll("button")].map(button => {
    const [behind, ink] = [paintBehind(button), paint(getComputedStyle(button).color)]
    return [button.ariaLabel ?? button.textContent, Math.max(behind / ink, ink / behind)]
  })
}

const site = await serve(process.env.SITE)
await withBrowser(async browser => {
  for (const value of ["light", "dark"]) {
    const tab = await browser.newTab()
    await tab.send("Emulation.setEmulatedMedia", { features: [{ name: "prefers-color-scheme", value }] })
    await tab.enter(site.game)
    await tab.fill("localStorage")
    await tab.click("Mute")
    await until("the warning", async () => (await tab.texts("button")).includes("Dismiss"))
    for (const dialog of ["New match", "Scorecard", "How to play"]) {
      await tab.click(dialog)
      await until(dialog, async () => (await tab.texts("dialog h2")).includes(dialog))
      assert.deepEqual((await tab.run(contrasts)).filter(([, ratio]) => !(ratio >= 4.5)), [])
    }
  }
})
