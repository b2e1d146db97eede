footer {
  display: flex;
  flex-wrap: wrap;
  grid-area: caption;
  gap: 0.35rem 2rem;
  place-content: center;
  align-items: center;
}

.one-line { flex-wrap: nowrap }
.one-line .row { flex: none }
.row { justify-content: center }

p { display: grid; margin: 0; line-height: 1.25; text-align: center; text-wrap: balance }
strong { color: var(--side-light, var(--gold)); font: 700 1.35rem / 1.25 var(--font-heading) }
span { color: var(--faint) }

@media (width < 30rem) {
  .one-line { column-gap: 1rem }
  .one-line:has(button) strong { font-size: 1.05rem }
  span { font-size: 0.85rem }
}

@media (height < 32rem) and (orientation: landscape) {
  footer, .row { gap: 0.25rem }
  .one-line { flex-wrap: wrap }
  strong { font-size: 1.05rem }
  span { font-size: 0.85rem }
}

/* The first shot's advice is the longest, so where there's little room the button takes two lines. */
footer.swappable { flex-wrap: nowrap }
.swappable button { flex: none }

@media (width < 30rem) or ((height < 32rem) and (orientation: landscape)) {
  footer.swappable { column-gap: 0.4rem }
  .swappable strong { font-size: 1.05rem }
  .swappable span { font-size: 0.8rem }
  footer.swappable button { width: min-content; padding: 0.3rem 0.5rem; font-size: 0.85rem; line-height: 1.15; white-space: normal }
}
