.banner { display: grid; grid-template-columns: minmax(0, 1fr); margin-bottom: 1rem }
.banner > :global(*) { grid-area: 1 / 1 }
.banner hgroup { align-self: center; max-width: 55%; margin: 0; padding: 1rem 1.25rem }
.banner h1 { font-size: clamp(1.5rem, 4vw, 2.25rem); line-height: 1.1; overflow-wrap: anywhere }

@media (width < 48rem) {
  .banner hgroup { grid-area: 2 / 1; max-width: none; padding: 0.75rem 0 0 }
}
