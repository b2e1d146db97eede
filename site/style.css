@import "stet/look";

@palette { color: #f5c04a; gray: warm }

:root {
  --room: #14211f;
  --sheet: #1b2c29;
  --paper: #f6ecd4;
  --ink: #2b2320;
  --gold: #f5c04a;
  --replay: #d5b8ff;
  --faint: #b4c2b8;
  --radius: 10px;
  --font-size: 0.95rem;
  --font-heading: Rockwell, "Roboto Slab", Charter, "DejaVu Serif", Georgia, serif;
}

body { background: var(--room) }

svg { text-anchor: middle }
svg text { dominant-baseline: central }

/* Whatever belongs to a player takes its colors from one of these. */
.red { --side: #dc4429; --side-light: #ff9a82; --side-dark: #84200f }
.blue { --side: #1b74c2; --side-light: #86c8ff; --side-dark: #0d3c6b }

.room {
  display: grid;
  grid-template:
    "title scores tools" auto
    "table table table" minmax(0, 1fr)
    "caption caption caption" 3.25rem
    / 1fr auto 1fr;
  gap: 0.75rem;
  height: 100dvh;
  padding: 0.75rem 1.25rem;
  color: var(--paper);
  background: radial-gradient(ellipse at 50% 50%, #33524a, var(--room) 85%);
}

.replaying { background: radial-gradient(ellipse at 50% 50%, #503a75, #1d1530 85%) }
.replaying .which-game { color: var(--replay) }

.title { display: grid; grid-area: title; grid-template-columns: auto 1fr; align-content: center; align-items: center }
.title img { grid-row: span 2; margin-right: 0.5rem }
h1, .which-game { grid-column: 2; margin: 0; line-height: 1.1 }
h1 { font-size: 1.15rem }
.which-game { margin-top: 0.15rem; color: var(--gold); font-weight: 700 }

.tools { display: flex; grid-area: tools; gap: 0.25rem; align-items: center; justify-content: end }

.middle { display: flex; flex-direction: column; grid-area: table; gap: 0.4rem }

/* The line under the table is a caption or a replay's bar. This sheet names it inside :where, so
   that caption.css and replay_bar.css always win. */
:where(.room > footer) {
  display: flex;
  flex-wrap: wrap;
  grid-area: caption;
  gap: 0.25rem 2rem;
  place-content: center;
  align-items: center;
}

:where(.room > footer p) { margin: 0; line-height: 1.25 }

dialog { width: 38rem; border-color: #ffffff24; background: var(--sheet); color: var(--paper) }
dialog h2 { font: 700 1.4rem var(--font-heading) }

/* Stet's own notices are outside the room, and keep their own colors. */
:where(.room) button:not(.primary, .ghost) { background: #ffffff1f; color: var(--paper) }
:where(.room) button:not(.primary):hover { background: #ffffff33 }

/* Where there's no room for its label, the scorecard's button is just an icon. */
@media (width < 42rem) or (62rem <= width < 72rem) or (height < 32rem) {
  .scorecard { padding-inline: 0.45rem }
  .scorecard span { display: none }
}

@media (width < 62rem) {
  .room {
    grid-template:
      "title tools" auto
      "scores scores" auto
      "table table" minmax(0, 1fr)
      "caption caption" 4.5rem
      / minmax(0, 1fr) auto;
    gap: 0.4rem;
    padding: 0.4rem 0.6rem;
  }

  h1 { font-size: 0.95rem }
  .which-game { font-size: 0.85rem }
  .title img { width: 28px; height: 28px }
}

@media (width < 24rem) {
  h1, .which-game { font-size: 0.75rem }
  .title img { display: none }
  .tools { gap: 0.15rem }
  .tools button { min-width: 2.1rem; padding-inline: 0.4rem; font-size: 0.85rem }
  .tools .icon { width: 2.1rem }
}

/* A phone on its side has no height to spare, so all but the table goes in a column. */
@media (height < 32rem) and (orientation: landscape) {
  .room {
    grid-template:
      "title table" auto
      "scores table" auto
      "caption table" minmax(0, 1fr)
      "tools table" auto
      / 13rem minmax(0, 1fr);
  }

  .tools button, :where(.room > footer button) { min-width: 2.25rem; min-height: 2.25rem; padding: 0 0.4rem; font-size: 0.85rem }
  .tools .icon { width: 2.25rem }
}

/* With the browser's bars showing too, the title is left to screen readers. */
@media (height < 21rem) and (orientation: landscape) {
  .room { row-gap: 0.2rem }
  h1 { position: absolute; top: 0; width: 1px; height: 1px; overflow: hidden; clip-path: inset(50%) }
  .title img { display: none }
  .which-game { margin: 0; text-align: center }
}

@media (prefers-reduced-motion: reduce) {
  .room * { animation-duration: 0.01ms !important; animation-iteration-count: 1 !important }
}
