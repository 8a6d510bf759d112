.hero { display: grid; grid-template-columns: minmax(0, 1fr) minmax(0, 29rem); align-items: center; gap: 2rem 3rem }

.pitch { display: grid; gap: 0.75rem; max-width: 28rem }
.pitch > * { margin: 0 }
.pitch h1 { font-size: clamp(2.5rem, 6vw, 3.5rem); line-height: 1 }
.pitch :global(.sign-in) { max-width: none; margin: 0.5rem 0 0 }
.lead { color: var(--muted-foreground); font-size: 1.15rem }

@media (width < 48rem) {
  .hero { grid-template-columns: minmax(0, 1fr) }
}
