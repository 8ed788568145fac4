.square { cursor: pointer; outline: none; -webkit-tap-highlight-color: transparent }
.square.marked { cursor: help }

.pane { fill: var(--pane); transition: fill 300ms }
.stiff .pane { fill: color-mix(in oklab, var(--group) 42%, var(--pane)) }

.lit .pane { fill: color-mix(in oklab, var(--chain) 20%, var(--pane)) }

.ring { fill: transparent; stroke-width: 4; pointer-events: none }
.at-fault .ring { fill: color-mix(in oklab, var(--fault) 22%, transparent); stroke: var(--fault) }
.undecided .ring { stroke: var(--doubt); stroke-dasharray: 11 6 }
.hinted .ring { stroke: var(--chain); stroke-width: 5 }
.square:focus-visible .ring { stroke: var(--foreground) }
.undecided:focus-visible .ring { stroke-width: 7 }

.ruled-out { stroke: var(--chain); stroke-width: 4; stroke-linecap: round }

@media (hover: hover) {
  .square:hover .ring { fill: light-dark(#0001, #fff2) }
}
