.trail { fill: none; stroke: var(--chain); stroke-linejoin: round; stroke-linecap: round; pointer-events: none }
.glow { stroke-width: 22; opacity: 0.22 }
.dashes { stroke-width: 6; stroke-dasharray: 1 13 }

.start { stroke-width: 3 }
.link { fill: var(--chain); stroke: var(--pane); stroke-width: 3 }

@media (prefers-reduced-motion: no-preference) {
  .dashes { animation: flow 600ms linear 8 }
}

@keyframes flow {
  to { stroke-dashoffset: -14 }
}
