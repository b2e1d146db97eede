/* Its width doesn't follow its words, so the buttons stay put from one step to the next. */
p { display: flex; gap: 0 0.5rem; align-items: center; justify-content: center; width: 27rem }
b { padding: 0.1rem 0.5rem; border-radius: 1rem; background: var(--replay); color: var(--ink); font-size: 0.85rem }
strong { color: var(--side-light, var(--replay)); font: 700 1.2rem / 1.25 var(--font-heading) }

.row { flex-wrap: nowrap; gap: 0.4rem }
.step { min-width: 4rem }
[aria-disabled="true"] { opacity: 0.45 }

@media (width < 30rem) or ((height < 32rem) and (orientation: landscape)) {
  p { width: 100% }
  b { font-size: 0.75rem }
  strong { font: 700 0.9rem / 1.25 var(--font-sans) }
}

@media (height < 32rem) and (orientation: landscape) {
  p { flex-direction: column }
  .row { width: 100% }
  .step { flex: 1; min-width: 2.25rem }
}
