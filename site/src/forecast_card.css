.clear { color: var(--water) }
.doubtful { color: var(--primary-text) }
.misleading { color: var(--bump) }

.meter { display: flex; gap: 3px }
.meter span { flex: 1; height: 0.75rem; border-radius: 3px; background: currentColor }

.damages { display: grid; grid-template-columns: repeat(3, 1fr); gap: 0.75rem; margin: 0; padding: 0; list-style: none }
.damages li { display: grid; align-content: start; color: var(--muted-foreground); line-height: 1.3 }
.count { font-size: 1.75rem; font-variant-numeric: tabular-nums }

.map { display: grid; grid-template-columns: repeat(4, minmax(0, 1fr)); gap: 0.375rem; margin: 0.5rem 0 0; padding: 0; list-style: none }

.map li {
  display: grid;
  align-content: start;
  justify-items: center;
  gap: 0.375rem;
  padding: 0.625rem 0.25rem;
  border: 1px solid var(--border);
  border-radius: 0.5rem;
  color: var(--rope);
  font-size: clamp(0.6rem, 2.4vw, 0.9rem);
  text-align: center;
}

.map li.exact { background: var(--muted) }
.map li.doubtful { border-color: var(--primary) }
.map small { color: var(--muted-foreground); font-size: 0.75rem; line-height: 1.25 }
.meanings { display: flex; flex-wrap: wrap; justify-content: center; gap: 0.125rem; min-height: 1.7em }

/* The meter has only its colors, and the counts below it say as much. */
@media (forced-colors: active) {
  .meter { display: none }
}
