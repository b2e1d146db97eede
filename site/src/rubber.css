.territory { fill: var(--side); fill-opacity: 0.17 }
.dashes { fill: none; stroke: var(--side); stroke-width: 2.5; stroke-dasharray: 9 8 }
