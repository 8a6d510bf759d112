.underground { display: grid; grid-template-columns: minmax(0, 29rem) minmax(0, 1fr); align-items: start; gap: 1rem }
.way-down { font-family: var(--font-heading); font-size: 1.35rem; line-height: 1.3 }

@media (width < 48rem) {
  .underground { grid-template-columns: minmax(0, 1fr) }
}
