p { color: var(--gold); font-weight: 700 }

fieldset { display: grid; grid-template-columns: repeat(auto-fit, minmax(13rem, 1fr)); gap: 0.5rem }
.lengths { grid-template-columns: repeat(4, 1fr) }

label {
  display: flex;
  gap: 0.6rem;
  align-items: center;
  width: auto;
  margin: 0;
  padding: 0.6rem 0.75rem;
  border: 1px solid #ffffff2b;
  border-radius: var(--radius);
  cursor: pointer;
}

label:has(:checked) { border-color: var(--gold); background: #f5c04a1a }
span { display: grid; flex: 1 }
small { color: var(--faint) }

@media (width < 38rem) {
  .lengths { grid-template-columns: 1fr 1fr }
  .lengths label { gap: 0.4rem; padding-inline: 0.5rem; white-space: nowrap }
}
