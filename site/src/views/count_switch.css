.count { cursor: pointer; outline: none; -webkit-tap-highlight-color: transparent }

rect { fill: transparent; stroke-width: 4 }
.count:focus-visible rect { stroke: var(--foreground) }

circle { fill: var(--ant) }
text { fill: var(--pane); font: 700 33px var(--font-sans) }
.is-hidden circle { fill: none; stroke: var(--ant); stroke-width: 3; stroke-dasharray: 7 6.6; opacity: 0.6 }

@media (hover: hover) {
  .count:hover rect { fill: light-dark(#0001, #fff2) }
}
