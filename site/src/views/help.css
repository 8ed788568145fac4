.help { width: 44rem }
.help :global(dl.shortcuts) { display: grid; grid-template-columns: repeat(auto-fit, minmax(16rem, 1fr)); column-gap: 2rem }
header { display: flex; align-items: center; justify-content: space-between }
h2 { margin: 0 }
h3, p, ul { margin: 0.75rem 0 0 }
h3 + p { margin-top: 0.25rem }
ul { display: grid; gap: 0.3rem; padding-inline-start: 1.2rem }

.examples { display: grid; grid-template-columns: 1fr 1fr; gap: 1rem; margin-top: 0.5rem }
figure { margin: 0; text-align: center; color: var(--muted-foreground) }
figure svg { width: 100%; height: 9rem }

rect { fill: var(--pane) }
rect.stiff { fill: color-mix(in oklab, var(--group) 42%, var(--pane)) }
