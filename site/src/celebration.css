.banner { animation: arrive 0.6s cubic-bezier(0.2, 1.4, 0.5, 1), leave 0.6s 5s forwards }
rect { fill: var(--side-dark); stroke: var(--gold); stroke-width: 8 }
.headline { font: 700 42px var(--font-heading); fill: #fff }
.grounds { font-size: 36px; font-weight: 700; fill: var(--gold) }

.cup path { fill: var(--gold); stroke: #9a6a12; stroke-width: 3; stroke-linejoin: round }
.cup .handles { fill: none; stroke: var(--gold); stroke-width: 9 }
.cup rect { stroke-width: 3 }
.cup polygon { fill: var(--side) }

@keyframes arrive {
  from { scale: 0.3; opacity: 0 }
}

@keyframes leave {
  to { opacity: 0 }
}
