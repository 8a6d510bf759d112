.ending { display: grid; justify-items: center; gap: 0.375rem; padding: 1.5rem 1rem; border-radius: var(--radius); background: var(--night); text-align: center }
.ending.record { background: radial-gradient(ellipse at 50% 35%, color-mix(in srgb, var(--primary) 24%, transparent), transparent 70%), var(--night) }
.ending p { margin: 0 }
.final { font-family: var(--font-heading); font-size: clamp(2rem, 6vw, 2.75rem); line-height: 1.1 }

.sky { display: flex; gap: 0.2em; margin-block: 0.375rem; color: var(--input); font-size: clamp(1.25rem, 4.5vw, 2rem) }
.sky > :global(*) { width: 1em; height: 1em }
.sky > :global(.earned) { color: var(--primary); fill: currentColor }

@media (prefers-reduced-motion: no-preference) {
  .sky > :global(.earned) { animation: shine 0.7s ease-out }
}

@keyframes shine { from { opacity: 0; transform: scale(0.2) rotate(-70deg) } }
