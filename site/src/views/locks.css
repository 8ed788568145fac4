svg { display: block; width: 100%; height: clamp(9rem, 20dvh, 13rem) }

.band { fill: var(--group); opacity: 0.24 }

.strand { fill: none; stroke: var(--brace); stroke-width: 2.5; vector-effect: non-scaling-stroke }
.strand.redundant { stroke: var(--fault); stroke-dasharray: 5 4 }
.strand.lit { stroke: var(--chain); stroke-width: 5 }
.strand.unbuilt { stroke-width: 3.5; stroke-dasharray: 1 7; stroke-linecap: round }

@media (prefers-reduced-motion: no-preference) {
  .slides { transition: translate 350ms, scale 350ms }
  .band { transition: x 350ms, width 350ms }
}

.caption { min-height: 3lh; margin: 0.5rem 0 0; color: var(--muted-foreground) }
