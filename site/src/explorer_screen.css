.underground { display: grid; grid-template-columns: minmax(0, 28rem) minmax(0, 1fr); align-items: start; gap: 1rem }

.situation { display: grid; gap: 0.5rem }
.situation p { max-width: none; margin: 0 }
.way-down { font-family: var(--font-heading); font-size: 1.35rem; line-height: 1.3 }

.waiting { display: grid; place-content: center; justify-items: center; gap: 0.25rem; min-height: 17rem; text-align: center }
.waiting > :global(.marks) { margin-bottom: 1rem; color: var(--rope); font-size: 2.5rem }

.last-turn { display: flex; flex-wrap: wrap; align-items: center; gap: 0.5rem 1.5rem; padding-block: 0.75rem }
.last-turn > span { display: grid; grid-template-rows: auto 1.75rem }
.last-turn > strong { margin-inline-start: auto }
.last-turn.bumped { border-color: var(--bump) }
.last-turn.bumped > strong { color: var(--bump) }

@media (width < 48rem) {
  .underground { grid-template-columns: minmax(0, 1fr) }
  .underground > :global(.shaft) { max-height: 34dvh }
  .underground, section { --gap: 0.5rem; gap: 0.5rem }
  .way-down { font-size: 1.1rem }
  .situation .alert { padding-block: 0.375rem }
}
