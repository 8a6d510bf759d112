.turns { display: grid; grid-template-columns: minmax(0, 1fr); gap: 0.5rem }
.turns :global(tr):has(.current) { --row-background: var(--accent) }
.current { color: var(--primary-text); font-weight: 700 }
.bumped { color: var(--bump); font-weight: 600 }

.last-signal dl { display: flex; flex-wrap: wrap; gap: 0.5rem 2rem; margin: 0 }
.last-signal dl > div { display: grid; grid-template: auto 1.75rem / auto; align-items: center; gap: 0.25rem }
.last-signal dt { color: var(--muted-foreground); font-size: 0.8rem }
.last-signal dd { margin: 0 }

@media (forced-colors: active) {
  .turns :global(tr):has(.current) > :global(*) { border-block: 4px solid Highlight }
  .hue { display: none }
}
