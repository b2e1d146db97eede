.territory { fill: var(--side); fill-opacity: 0.17; animation: appear 0.4s }
.dashes { fill: none; stroke: var(--side); stroke-width: 2.5; stroke-dasharray: 9 8 }

.band { fill: none; stroke-linejoin: round; animation: stretch 0.4s ease-out }
.shade { stroke: var(--side-dark); stroke-width: 9.5 }
.rubber { stroke: var(--side); stroke-width: 7 }
.gleam { stroke: var(--side-light); stroke-width: 2 }
.cap { fill: #fff; stroke: var(--ink); stroke-width: 1.5 }

@keyframes stretch {
  from { scale: 0.92; opacity: 0 }
}

@keyframes appear {
  from { opacity: 0 }
}
