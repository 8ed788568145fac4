rect { fill: var(--card); stroke: var(--muted-foreground); stroke-width: 1.5; transition: fill 300ms }
text { fill: var(--muted-foreground); font-size: 19px; font-weight: 700 }

.locked rect { fill: var(--group); stroke: color-mix(in oklab, var(--group), black 35%) }
.locked text { fill: #1c1710 }

.lit rect { stroke: var(--chain); stroke-width: 5 }
