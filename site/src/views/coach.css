.coach { flex: 1 0 auto; min-height: 12rem; font-size: 1.05em; outline: none }
.coach :global(h2) { display: flex; align-items: center; gap: 0.4rem }
.coach :global(p) { margin: 0 0 0.6rem }
.route { color: var(--chain); font-size: 0.9em; font-weight: 600 }
#first-sentence { scroll-margin-bottom: 0.5rem }

@media (max-width: 56rem) {
  .coach { min-height: 0 }
}
