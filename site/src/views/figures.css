.stencil { position: absolute; width: 0; height: 0 }

.struts { color: var(--strut); pointer-events: none }

.brace, .ghost-brace { color: var(--brace) }
.ghost-brace { opacity: 0.38 }

@media (prefers-reduced-motion: no-preference) {
  .brace { animation: crawl-in 240ms ease-out }
}

@keyframes crawl-in {
  from { opacity: 0; transform: translate(-22px, 22px) scale(0.7) }
}

.cross { stroke: var(--ant); stroke-width: 4; stroke-linecap: round; opacity: 0.75 }
.cross.faint { stroke-width: 3; opacity: 0.2 }

.nut { fill: #e8a93c; stroke: #7a4a1c; stroke-width: 2 }
.cap { fill: #8a5524; stroke: #5d3612; stroke-width: 1.5; stroke-linejoin: round }
.scales { fill: none; stroke: #c08a4e; stroke-width: 1.6; stroke-linecap: round }
.water { fill: #56b4ec; stroke: #1f6fa8; stroke-width: 2; stroke-linejoin: round }
.shine { fill: none; stroke: #fff; stroke-width: 3; stroke-linecap: round; opacity: 0.85 }
