.turns { display: grid; grid-template-columns: minmax(0, 1fr); gap: 0.5rem }
.turns :global(tr):has(.current) { --row-background: var(--accent) }
.current { color: var(--primary-text); font-weight: 700 }
.bumped { color: var(--bump); font-weight: 600 }

@media (forced-colors: active) {
  .turns :global(tr):has(.current) > :global(*) { border-block: 4px solid Highlight }
  .hue { display: none }
}
