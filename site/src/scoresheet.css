h2:focus { outline: none }
p { color: var(--faint) }
b, dt { color: var(--side-light); font-weight: 700 }
.verdict { display: flex; flex-wrap: wrap; column-gap: 0.75rem }

/* The columns take their widths from what's in them, so that they all fit a phone. */
.games { max-height: max(9rem, 100dvh - 21rem); margin: 0; padding: 0; background: none }
.games :global(table) { table-layout: auto; width: 100% !important; min-width: 0 !important }
.games :global(:is(th, td)) { width: auto; max-width: none; padding: 0.3rem 0.4rem; background: var(--sheet); text-align: center }
.games :global(th > *) { justify-content: center; padding: 0 }

small { display: block; color: var(--faint); line-height: 1.1; white-space: normal }

.standings { display: grid; grid-template-columns: 1fr 1fr; gap: 0.5rem; margin: 0.75rem 0 0 }
.standings div { display: flex; flex-wrap: wrap; gap: 0 0.75rem; padding: 0.5rem 0.75rem; border-radius: var(--radius); background: #00000047 }
dt { flex: 1 0 100% }
dd { margin: 0 }

@media (width < 35rem) {
  .scoresheet { max-width: calc(100% - 0.5rem); padding: 1rem 0.5rem }
  .games :global(:is(th, td)) { padding-inline: 0.1rem; font-size: 0.75rem }
  dd { width: 100% }
  .replay { padding-inline: 0.55rem }
  .replay span { display: none }
}
