.prize { fill: var(--gold); stroke: #9a6a12; stroke-width: 2 }
.milling { fill: none; stroke: #fff3c9; stroke-width: 1.5 }
.penalty { fill: var(--ink) }

text { font-size: 22px; font-weight: 800; fill: var(--ink) }
.penalty ~ text { fill: var(--paper) }
