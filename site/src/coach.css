path { fill: none; stroke: var(--paper); stroke-width: 3; stroke-linecap: round; stroke-linejoin: round; opacity: 0.7 }
text { font: 700 25px var(--font-heading); fill: var(--paper) }
circle { fill: #ffffff66; stroke: #fff; stroke-width: 3; opacity: 0; animation: demonstrate 2.4s ease-in-out infinite }

@keyframes demonstrate {
  0% { scale: 1.6; opacity: 0 }
  20% { translate: 0; scale: 1; opacity: 1 }
  65% { translate: -125px; scale: 1; opacity: 1 }
  80%, 100% { translate: -125px; scale: 1.6; opacity: 0 }
}
