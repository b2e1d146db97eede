.spring { fill: none; stroke: #e6c98a; stroke-width: 3; stroke-linejoin: round }
.knob { fill: var(--side); stroke: var(--side-light); stroke-width: 2 }

.beacon {
  fill: none;
  stroke: var(--side-light);
  stroke-width: 3;
  animation: beckon 1.6s ease-out infinite;
}

@keyframes beckon {
  to { scale: 1.9; opacity: 0 }
}
