p.report { margin-top: 0.6rem; color: var(--muted-foreground) }
