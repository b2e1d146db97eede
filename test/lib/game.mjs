// Plays the game in a tab of chromium.mjs.
import { until } from "./chromium.mjs"

// What the page shows of its match, once it's at rest.
export function look(tab) {
  return until("the table to be at rest", () => tab.run(() => {
    const all = selector => [...document.querySelectorAll(selector)]
    return all(".raised").length > 0 && {
      game: document.querySelector(".which-game").textContent,
      shots: all(".spent").length,
      buttons: all(".room > footer button").map(button => button.textContent),
      wins: all(".wins").map(badge => badge.textContent),
      places: all(".token, .peg").map(shape => shape.getAttribute("transform")).join(" "),
    }
  }))
}

export async function startMatch(tab, length) {
  for (const words of ["New match", "A friend", length, "Start match"]) await tab.click(words)
  return look(tab)
}

export async function shoot(tab, count = 1) {
  for (let i = 0; i < count; i++) {
    const { shots } = await look(tab)
    for (let step = 0; step <= shots; step++) await tab.press("ArrowUp", 38)
    await tab.press(" ", 32, " ")
    await until("the shot", async () => (await look(tab)).shots === shots + 1)
  }
}
