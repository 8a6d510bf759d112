.summons { position: sticky; top: 4rem; z-index: 1; display: block }

h1 { font-size: clamp(1.75rem, 4vw, 2.5rem) }
h1.reached_bottom { color: #7ddc9a }
h1.too_many_bumps { color: var(--bump) }

.story { display: grid; grid-template-columns: 21rem minmax(0, 1fr); align-items: start; gap: 1.5rem; margin-top: 2rem }
.replay { display: grid; gap: 0.5rem; max-width: 28rem }

.code-used { display: grid; grid-template-columns: repeat(auto-fit, minmax(7.5rem, 1fr)); gap: 0.75rem; margin: 0; padding-block: 0.875rem; list-style: none }
.code-used li { display: grid; justify-items: center; gap: 0.375rem }

@media (width < 56rem) {
  .story { grid-template-columns: minmax(0, 1fr) }
}
