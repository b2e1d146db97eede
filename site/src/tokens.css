.prize { fill: var(--gold); stroke: #9a6a12; stroke-width: 2 }
.milling { fill: none; stroke: #fff3c9; stroke-width: 1.5 }
.penalty { fill: var(--ink) }

text { font-size: 22px; font-weight: 800; fill: var(--ink) }
.penalty ~ text { fill: var(--paper) }
.raised { stroke: var(--gold); stroke-width: 7; stroke-linejoin: round; paint-order: stroke }
.raised.negative { fill: var(--paper); stroke: var(--ink) }
.raised.spoiled { fill: #5f564f; stroke: #e4ded3 }
.crossed { opacity: 0 }

.casing { stroke: #fffaf0; stroke-width: 10 }
.exact { stroke: var(--side); stroke-width: 2.5 }
.pin { fill: var(--ink); stroke: #fffaf0; stroke-width: 2.5 }
.stem-casing { stroke: #fffaf0; stroke-width: 5 }
.stem { stroke: var(--ink); stroke-width: 2 }
.tag rect { fill: #fffaf0; stroke: var(--side); stroke-width: 2 }
.tag text { font-size: 20px; letter-spacing: 0; fill: var(--side-dark) }
.inside rect { fill: var(--side) }
.inside text { fill: #fff }

.halo { fill: #fffaf0; stroke: var(--side, transparent); stroke-width: 5; scale: 0.5; transition: scale 0.2s }
:is(.red, .blue) > .halo { scale: 1 }

.shared { opacity: 0.45 }
.strike { stroke: var(--ink); stroke-width: 3; stroke-linecap: round }

.paying { animation: leap 0.5s ease-out }

@keyframes leap {
  30% { scale: 1.8 }
}

@media (width < 36rem) or (height < 32rem) {
  text { font-size: 28px; letter-spacing: -1px }
}
