.toolbar { display: flex; flex-wrap: wrap; align-items: center; gap: 0.5rem; padding: 0.7rem 0.9rem }
.toolbar button { min-height: 2.5rem }
.segmented svg { width: 1.4rem; height: 1.4rem }
.history { display: flex; margin-inline-end: auto }
.size, label { display: flex; align-items: center; gap: 0.5rem; margin: 0 }
select { width: auto; min-height: 2.5rem }

@media (max-width: 34rem) {
  .toolbar { justify-content: space-between; padding: 0.5rem }
  .history { margin-inline: 0 }
  .toolbar > button { flex: 1 1 40% }
  .toolbar > .size + button { flex-basis: auto }
}
