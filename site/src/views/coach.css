.coach { flex: 1 0 auto; min-height: 12rem; font-size: 1.05em; outline: none }
.coach :global(h2) { display: flex; align-items: center; gap: 0.4rem }
.coach :global(p) { margin: 0 0 0.6rem }
.route { color: var(--chain); font-size: 0.9em; font-weight: 600 }
p.report { margin-top: 0.6rem; color: var(--muted-foreground) }
#first-sentence { scroll-margin-bottom: 0.5rem }

/* The choices are drawn between the first sentence and the rest, where they're in sight on a phone,
   and keep still as the rest changes. A screen reader still gets the words in one piece. */
.reasoning:has(.choices) {
  display: grid;

  > p:first-child { display: grid; grid-area: 1 / 1 / 4; grid-template-rows: subgrid }
  span:last-child { grid-row: 3 }
}

.choices { display: flex; flex-wrap: wrap; grid-area: 2 / 1; gap: 0.3rem; margin: 0.3rem 0 0.5rem; padding: 0; border: 0 }
.choices legend { margin-bottom: 0.2rem; padding: 0; color: var(--muted-foreground); font-size: 0.9em; font-weight: 400 }

.choices label {
  position: relative;
  display: flex;
  align-items: center;
  justify-content: center;
  width: 2.5rem;
  height: 2.25rem;
  margin: 0;
  font-weight: 600;
  -webkit-tap-highlight-color: transparent;
}

.choices label:has(:checked) { color: var(--chain) }

/* Each radio button is drawn as a frame round its square's name. */
.choices input {
  position: absolute;
  inset: 0;
  width: 100%;
  height: 100%;
  margin: 0;
  border: 1px solid var(--muted-foreground);
  border-radius: var(--radius);
  background: none;
  cursor: pointer;
  appearance: none;

  &:checked { border: 3px solid var(--chain) }
  &::before, &::after { content: none }
}

@media (max-width: 56rem) {
  .coach { min-height: 0 }
}
