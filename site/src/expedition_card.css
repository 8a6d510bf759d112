.heading { display: flex; flex-wrap: wrap; align-items: start; justify-content: space-between; gap: 0.5rem 1rem }
.heading hgroup { margin: 0 }
.best { color: var(--primary-text) }

.legs { display: grid; grid-template-columns: repeat(3, minmax(0, 1fr)); gap: 0.5rem; margin: 0; padding: 0; list-style: none }
.legs li { display: grid; align-content: start; margin: 0; padding: 0.625rem 0.75rem; border: 1px solid var(--border); border-radius: var(--radius); line-height: 1.35; overflow-wrap: anywhere }
.legs li[aria-current] { border-color: var(--primary); background: var(--chosen) }
.result { display: flex; flex-wrap: wrap; align-items: center; justify-content: space-between; gap: 0.25rem 0.5rem; margin-top: 0.375rem }

.start, .abandon { align-self: start; justify-self: start }
.abandon { color: var(--muted-foreground) }

@media (width < 36rem) {
  .legs { grid-template-columns: minmax(0, 1fr) }
}
