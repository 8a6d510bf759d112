.streams { display: grid; grid-template-columns: repeat(4, minmax(0, 1fr)); gap: 0.5rem; margin: 0; padding: 0.625rem 0; border-radius: var(--radius); background: var(--night); list-style: none }
.streams li { display: grid; align-content: start; justify-items: center; gap: 0.125rem; margin: 0; line-height: 1.25; text-align: center }
.streams strong { font-size: 0.85rem }
.streams small { max-width: 7.5rem; padding-inline: 0.25rem; color: var(--muted-foreground); font-size: 0.75rem; white-space: normal }
.place { display: block; color: var(--muted-foreground); font-size: 0.75rem; font-weight: 400 }
.effect { display: flex; align-items: center; gap: 0.25em; height: 1.5rem; color: var(--rope) }

.stream { width: 100%; max-width: 5.5rem; fill: none; stroke-linecap: round }
.water { fill: var(--water); opacity: 0.55 }
.foam { stroke: #eaf9ff; stroke-width: 1.25; stroke-dasharray: 7 5 }
.spray { stroke: var(--water); stroke-width: 3.5 }
.rock { stroke: #545267; stroke-width: 6 }
.pool { stroke: #3c9cc4; stroke-width: 4 }

@media (width < 36rem) {
  .streams { gap: 0.125rem }
}
