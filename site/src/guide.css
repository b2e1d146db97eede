.guide { fill: none; stroke-linecap: round; stroke-linejoin: round }
.beam { fill: var(--side); opacity: 0.16 }
.track { stroke: var(--side); stroke-width: 5; stroke-dasharray: 0 14 }
.spread { stroke: var(--side); stroke-width: 2 }
.phantom { fill: var(--side); fill-opacity: 0.35; stroke: var(--side-dark); stroke-width: 2; stroke-dasharray: 5 6 }
.prospect { fill: var(--side); fill-opacity: 0.07; stroke: var(--side); stroke-width: 1.2 }
.casing { stroke: #fffaf0; stroke-width: 8 }
.rebound { stroke: var(--ink); stroke-width: 3 }
.cross { stroke: var(--side); stroke-width: 8 }
