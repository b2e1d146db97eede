.ticket { animation: deal 0.35s ease-out }
.slip { fill: var(--paper); paint-order: stroke }
.winning .slip { stroke: var(--gold); stroke-width: 12 }
.banner { fill: var(--side-dark) }
.perforation { stroke: #8a6a3a; stroke-width: 2; stroke-dasharray: 5 5 }
.star { fill: var(--gold); stroke: #9a6a12; stroke-width: 1.5 }

text { font-size: 24px; fill: var(--ink) }
.amount { font-weight: 800 }
.name { font: 700 26px var(--font-heading); fill: #fff }
.total { font: 700 46px var(--font-heading); fill: var(--side-dark) }

.confetti { fill: none; stroke: var(--side-light); stroke-width: 3; opacity: 0; animation: burst 2s cubic-bezier(0.1, 0.8, 0.3, 1) }
.confetti:nth-child(3n) { stroke: var(--gold) }
.confetti:nth-child(3n + 1) { stroke: var(--side) }

@keyframes deal {
  from { scale: 0.7; opacity: 0 }
}

@keyframes burst {
  0%, 70% { opacity: 1 }
  100% { translate: var(--x) var(--y); rotate: var(--spin) }
}
