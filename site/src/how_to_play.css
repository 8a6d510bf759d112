.steps { display: grid; grid-template-columns: repeat(auto-fit, minmax(15rem, 1fr)); gap: 1.5rem 1.25rem; margin: 2.5rem 0 0; padding: 0; list-style: none }
.steps li { display: grid; align-content: start; gap: 0.375rem; margin: 0 }
.steps h3, .expeditions h3 { margin: 0.375rem 0 0; font-size: 1.05rem }
.steps p, .expeditions p { margin: 0; color: var(--muted-foreground) }

.expeditions { display: grid; grid-template-columns: repeat(auto-fit, minmax(min(20rem, 100%), 1fr)); align-items: center; gap: 1rem 1.25rem; margin-block: 1.5rem 1rem }
.expeditions > div { display: grid; gap: 0.375rem }

.figure {
  display: flex;
  align-items: center;
  justify-content: center;
  gap: 0.75rem;
  width: 100%;
  height: 4.5rem;
  border-radius: var(--radius);
  background: var(--night);
  color: var(--rope);
  font-size: 1.15rem;
}

.water { color: var(--water) }
.rules { width: 58rem; max-width: calc(100vw - 2rem) }
.rules .steps { margin-block: 1rem }
