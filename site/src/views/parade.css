.parade { pointer-events: none }
.marcher { animation: cross var(--lap) linear var(--wait) infinite backwards paused }

@keyframes cross {
  from { translate: calc(-1 * var(--reach)) }
  to { translate: var(--reach) }
}

@keyframes stride {
  from { transform: skewX(-16deg) translateX(-3px) }
  to { transform: skewX(16deg) translateX(3px) }
}

@media (prefers-reduced-motion: no-preference) {
  .marching .marcher { animation-play-state: running }
  .marching .legs { animation: stride 170ms linear infinite alternate }
  .marching .legs.other { animation-direction: alternate-reverse }
}

/* They stand still, a lap further on, which spreads them along the bridge. */
@media (prefers-reduced-motion: reduce) {
  .marching .marcher { animation-delay: calc(var(--wait) - var(--lap)) }
}

.body { fill: var(--ant) }
.legs, .feeler { fill: none; stroke: var(--ant); stroke-width: 1.7; stroke-linecap: round; stroke-linejoin: round }
.feeler { stroke-width: 1.2 }
.cutting { fill: #62b63c }
.rib { fill: none; stroke: #377d24; stroke-width: 1.5; stroke-linecap: round }
