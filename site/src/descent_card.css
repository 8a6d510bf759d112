.explorers, .caves { display: grid; gap: 0.5rem }
.explorers { grid-template-columns: repeat(auto-fill, minmax(8.75rem, 1fr)) }
.caves { grid-template-columns: repeat(auto-fit, minmax(11.5rem, 1fr)) }

.choice {
  display: flex;
  align-items: center;
  justify-content: start;
  gap: 0.625rem;
  padding: 0.625rem 0.75rem;
  border: 1px solid var(--border);
  border-radius: var(--radius);
  text-align: start;
}

/* The rest of the party reads these, though only the host can press them. */
.choice:disabled { opacity: 1; cursor: default }
.choice:enabled:hover { border-color: var(--input) }
.choice[aria-pressed=true] { border-color: var(--primary); background: var(--chosen) }

.choice > span:last-child { display: grid; min-width: 0; line-height: 1.35 }
.choice strong { overflow: hidden; text-overflow: ellipsis; white-space: nowrap }
.choice small { color: var(--muted-foreground) }
.choice .water { color: var(--water) }
