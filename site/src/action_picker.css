.options { display: grid; grid-template-columns: repeat(4, minmax(0, 1fr)); gap: 0.5rem }

.option {
  display: grid;
  align-content: start;
  justify-content: stretch;
  justify-items: center;
  gap: 0.5rem;
  padding: 0.875rem 0.5rem 0.625rem;
  border: 1px solid var(--input);
  border-radius: var(--radius);
}

/* The crew still studies the code while it waits. */
.option:disabled { border-color: var(--border); opacity: 0.75 }
.option:enabled:hover { background: var(--muted) }
.option[aria-pressed=true] { border-color: var(--primary); background: var(--chosen) }

.about { display: grid; justify-items: center; gap: 0.25rem; font-size: 1.15rem }
.likeness { min-height: 1.25rem; color: var(--muted-foreground); font-size: 0.8rem }
.likeness.possible { color: var(--foreground); font-weight: 700 }
.hands { justify-content: center; min-height: 1.8rem; font-size: 0.75rem }
.agreement { min-height: 2rem }

@media (width < 36rem) {
  .options { grid-template-columns: repeat(2, minmax(0, 1fr)) }
}
