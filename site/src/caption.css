/* The footer has just one of the classes below, so no layout's rules are laid over another's. A
   layout's rule beats one for every layout, and otherwise the later rule wins.
   A phone is narrower than 30rem when it's upright, and lower than 32rem on its side. */

/* Every layout. This is all that .words-only and .two-buttons need. */
footer { row-gap: 0.35rem }
p { display: grid; text-align: center; text-wrap: balance }
strong { color: var(--side-light, var(--gold)); font: 700 1.35rem / 1.25 var(--font-heading) }
span { color: var(--faint) }
.row { justify-content: center }

@media (width < 30rem) {
  span { font-size: 0.85rem }
}

@media (height < 32rem) and (orientation: landscape) {
  footer, .row { gap: 0.25rem }
  strong { font-size: 1.05rem }
  span { font-size: 0.85rem }
}

/* Next game or Rematch stays beside the words, except in the column of a phone on its side. */
.one-button { flex-wrap: nowrap }
.one-button .row { flex: none }

@media (width < 30rem) {
  .one-button { column-gap: 1rem }
  .one-button strong { font-size: 1.05rem }
}

@media (height < 32rem) and (orientation: landscape) {
  .one-button { flex-wrap: wrap }
}

/* Swap table always stays beside the first shot's advice. That's the longest, so on a phone the
   button takes two lines. */
.with-swap { flex-wrap: nowrap }
.with-swap button { flex: none }

@media (width < 30rem) or ((height < 32rem) and (orientation: landscape)) {
  .with-swap { column-gap: 0.4rem }
  .with-swap strong { font-size: 1.05rem }
  .with-swap span { font-size: 0.8rem }
  .with-swap button { width: min-content; padding: 0.3rem 0.5rem; font-size: 0.85rem; line-height: 1.15; white-space: normal }
}
