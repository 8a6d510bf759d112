.board { display: grid; gap: 0.5rem }
.line { display: grid; grid-template-columns: minmax(8.25rem, 1.6fr) repeat(4, minmax(0, 1fr)); align-items: center; gap: 0.5rem }
.line button { height: 3rem; padding: 0; color: var(--rope); font-size: clamp(1.1rem, 3vw, 1.6rem) }

/* Each stream is above the tugs that it falls on, where there's room for its words. */
.falls > :global(.streams) { grid-column: 2 / -1 }

@media (width < 36rem) {
  .falls > * { grid-column: 1 / -1 }
  .falls > :global(.streams) { grid-column: 1 / -1 }
}
