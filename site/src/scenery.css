.bevel { fill: none; stroke: #ffdcae40; stroke-width: 2 }
.gutter { fill: #0d0907; stroke: #00000066; stroke-width: 4 }
.border { stroke: #8a6a3a66; stroke-width: 1.5 }
.ornament circle { fill: none; stroke: #8a6a3a26; stroke-width: 2 }
.ornament polygon { fill: #8a6a3a33 }
.foul-line { stroke: var(--side); stroke-width: 8 }
.groove { stroke: #00000059; stroke-width: 12; stroke-linecap: round }
.rail { stroke: #c79f55; stroke-width: 3; stroke-linecap: round }
.seam { stroke: #00000040; stroke-width: 2 }
.grain { fill: none; stroke: #0000001a; stroke-width: 1.5 }
