.shadow { fill: #1c0e0038 }
.steel { fill: #d9dde0; stroke: #3a3633; stroke-width: 1.5 }
.enamel { fill: var(--side); stroke: var(--side-dark); stroke-width: 1.5 }
.collar { fill: var(--side-dark); stroke: var(--side-light); stroke-width: 1.5; stroke-linejoin: round }
.post { fill: #fff }

.lost { animation: tumble 0.45s ease-out forwards }
.knock { fill: none; stroke: var(--ink); stroke-width: 4; animation: spread 0.4s ease-out forwards }

@keyframes tumble {
  50% { opacity: 1 }
  to { translate: var(--tumble-x) var(--tumble-y); scale: 0.4; opacity: 0 }
}

@keyframes spread {
  from { scale: 0.2; opacity: 0.7 }
  to { opacity: 0 }
}
