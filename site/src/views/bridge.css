.bridge { display: block; width: 100%; height: 100%; user-select: none; touch-action: manipulation }

.count circle { fill: var(--ant); transition: fill 200ms }
.count text { fill: var(--pane); font: 700 33px var(--font-sans); transition: fill 200ms }
.count.met circle { fill: color-mix(in oklab, var(--ant) 13%, transparent) }
.count.met text { fill: color-mix(in oklab, var(--ant) 70%, transparent) }
.count.over circle { fill: var(--fault) }
.count.over text { fill: #fff }

/* The counts make way for the parade. */
.count { transition: opacity 1s }
.solved .count { opacity: 0.55 }

@media (max-width: 34rem) {
  .name { scale: 1.3 }
}
