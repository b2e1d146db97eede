h2:focus { outline: none }
h3 { margin-bottom: 0.35rem }
p { color: var(--paper) }

.examples { display: grid; grid-template-columns: repeat(3, 1fr); gap: 0.75rem }
figure { display: grid; gap: 0.5rem; align-content: start; margin: 0 }
figure svg { width: 100%; border-radius: var(--radius); background: var(--paper) }
figcaption { margin: 0; color: var(--faint) }

.key-list { display: flex; flex-wrap: wrap; gap: 0.4rem 1.1rem; color: var(--faint) }
.key-list span { display: flex; gap: 0.25rem; align-items: center }
.key-list :global(kbd kbd) { border-color: #ffffff40; color: var(--paper) }

@media (width < 36rem) {
  .examples { grid-template-columns: 1fr }
  figure { grid-template-columns: 8rem 1fr; gap: 0.75rem; align-items: center }
}

@media (hover: none) {
  .key-list { display: none }
}
