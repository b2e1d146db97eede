.stage {
  display: grid;
  flex: 1;
  place-items: center;
  container-type: size;
}

/* The drawing has to fill the element exactly, for the pointer's position to be read correctly. */
svg {
  width: min(100cqw, 100cqh * var(--aspect));
  border-radius: 4cqmin;
  box-shadow: 0 1rem 2.5rem #00000080;
  user-select: none;
  -webkit-user-select: none;
  touch-action: none;
}

svg:focus:not(:focus-visible) { outline: none }
:global(.replaying) svg { box-shadow: 0 0 0 3px var(--replay), 0 1rem 2.5rem #00000080 }
.stamp { font: 700 34px var(--font-heading); fill: var(--replay) }
.ready { cursor: grab }
.pulling { cursor: grabbing }

/* Lettering and shadows are turned back when the table stands up. */
.standing :global(.upright) { rotate: 90deg }

/* A touch has to land on the table itself, and not on a shape that may go during the pull. */
svg > g { pointer-events: none }
