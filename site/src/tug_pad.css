.slots { display: grid; grid-template-columns: repeat(4, 1fr); gap: 0.5rem; color: var(--rope); font-size: 2rem }
.slots > span { display: grid; place-items: center; height: 3.25rem; border-radius: 0.5rem; background: var(--background); box-shadow: inset 0 -2px var(--border) }
.slots > .next { box-shadow: inset 0 -2px var(--primary) }

.keys { display: grid; grid-template-columns: 1fr 1fr 3.5rem; gap: 0.5rem }
.keys button, .send { height: 2.75rem; font-size: 1rem }
.send { width: 100% }

.code { display: grid; grid-template-columns: 1fr 1fr; gap: 0.5rem }

.code button {
  display: flex;
  flex-wrap: wrap;
  justify-content: space-between;
  gap: 0.25rem 0.5rem;
  padding: 0.5rem 0.75rem;
  border: 1px solid var(--border);
  border-radius: var(--radius);
}

.code button:hover { border-color: var(--input) }
.code button[aria-pressed=true] { border-color: var(--primary); background: var(--chosen) }

@media (width < 48rem) {
  .slots > span { height: 2.25rem }
  .code { grid-template-columns: repeat(4, minmax(0, 1fr)); gap: 0.25rem }
  .code button { flex-direction: column; padding: 0.375rem 0; font-size: 0.7rem }
  .code button > :global(.action-name) { flex-direction: column; gap: 0.125rem }
}

@media (forced-colors: active) {
  .slots > span { border: 1px solid }
  .slots > .next { border-bottom: 4px solid Highlight }
}
