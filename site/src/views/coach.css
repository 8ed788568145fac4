.coach { min-height: 13.5rem; outline: none }
h2 { display: flex; align-items: center; gap: 0.4rem }
p { margin: 0 0 0.6rem }
.route { color: var(--chain); font-size: 0.9em; font-weight: 600 }

@media (max-width: 56rem) {
  .coach { min-height: 0 }
}
