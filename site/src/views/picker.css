nav { display: flex; flex-wrap: wrap; align-items: center; justify-content: space-between; gap: 0 1.25rem }
nav :global([role=tablist]) { margin: 0; border: 0; box-shadow: none }

.stepper, strong, strong span { display: flex; align-items: center; justify-content: center }

/* The tabs stay where they are, whatever is beside them. */
.stepper { min-width: 9.5rem }

strong { gap: 0.2rem; min-width: 4.5rem; font-variant-numeric: tabular-nums }

@media (max-width: 56rem) {
  nav { order: 1; flex-basis: 100%; gap: 0 }
  strong { min-width: 1.8rem }
  strong .wide-only { display: none }
}

@media (max-width: 34rem) {
  nav { justify-content: center }
  .stepper { flex-basis: 100% }
}
