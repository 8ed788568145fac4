.page {
  display: grid;
  grid-template: auto minmax(0, 1fr) / minmax(0, 1fr);
  gap: 0.8rem;
  max-width: 104rem;
  height: 100dvh;
  min-height: 34rem;
  max-height: 56rem;
  margin: auto;
  padding: 0.8rem 1.25rem 1.25rem;
  outline: none;
}

.masthead { display: flex; flex-wrap: wrap; align-items: center; gap: 0.25rem 1.5rem }
h1 { margin: 0 auto 0 0; font-size: 1.7rem }

main { display: grid; grid-template: minmax(0, 1fr) / minmax(0, 1fr) clamp(23rem, 26vw, 29rem); gap: 1.25rem }

.board {
  display: flex;
  flex-direction: column;
  overflow: hidden;
  margin: 0;
  padding: 0;
  border: 1px solid var(--border);
  border-radius: 1rem;
  background: var(--card);
}

aside { display: flex; flex-direction: column; gap: 0.75rem; overflow-y: auto }

aside > :global(section) {
  padding: 0.9rem 1.1rem;
  border: 1px solid var(--border);
  border-radius: 1rem;
  background: var(--card);
}

aside :global(h2) { margin: 0 0 0.4rem; font-size: 1.2rem }

.stage { flex: 1; min-height: 0; background: linear-gradient(var(--sky-high), var(--sky-low)) }

@media (max-width: 62rem) {
  .masthead { column-gap: 0.5rem }
  h1 { font-size: 1.35rem }
}

@media (max-width: 56rem) {
  .page { height: auto; max-height: none; gap: 0.5rem; padding: 0.5rem 0.5rem 1.5rem }
  h1 { font-size: 1.25rem }
  main { grid-template: none / minmax(0, 1fr); gap: 0.75rem }
  .stage { flex: none; height: min(88vw, 62dvh); min-height: 17rem }
}
