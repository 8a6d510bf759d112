.arrival { display: grid; place-content: center; justify-items: center; gap: 0.5rem; min-height: 6rem; text-align: center }
.arrival strong { font-family: var(--font-heading); font-size: 1.5rem; font-weight: 400 }
.thud { color: var(--bump) }

.arriving { color: var(--rope); font-size: clamp(2.25rem, 6vw, 3.25rem) }

/* The four tugs are felt one after another. */
@media (prefers-reduced-motion: no-preference) {
  .arriving > :global(*) { animation: arrive 0.3s backwards }
  .arriving > :global(:nth-child(2)) { animation-delay: 0.4s }
  .arriving > :global(:nth-child(3)) { animation-delay: 0.8s }
  .arriving > :global(:nth-child(4)) { animation-delay: 1.2s }
}

@keyframes arrive { from { opacity: 0.1; transform: translateY(0.3em) } }

.history { display: grid; gap: 0.375rem; margin: 0; padding: 0; list-style: none }
.history:empty { display: none }
.history li { display: grid; grid-template-columns: 3.5rem 5.75rem 1fr auto; align-items: center; gap: 0.5rem }

@media (width < 36rem) {
  section > :global(.surface) { height: 5.5rem }
}
