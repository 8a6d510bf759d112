.shaft { display: block; width: 100%; border-radius: var(--radius); background: var(--night) }

.wall { fill: #3a3a48; stroke: #545267; stroke-width: 2; stroke-linejoin: round }
.ledge { fill: #7a6a62; stroke: #a8937f; stroke-width: 2; stroke-linejoin: round }
.gap { fill: none; stroke: #7ddc9a; stroke-width: 3; stroke-linecap: round; stroke-linejoin: round; opacity: 0.8 }
.rope { fill: none; stroke: var(--rope); stroke-width: 3; stroke-linejoin: round }
.bump { fill: var(--bump) }

.waterfall rect { fill: var(--water); opacity: 0.08 }
.waterfall line { stroke: var(--water); stroke-width: 2.5; stroke-dasharray: 46 30 14 40; stroke-linecap: round; opacity: 0.3 }

@media (prefers-reduced-motion: no-preference) {
  .waterfall line { animation: pour 1.1s linear infinite }
  .waterfall line:nth-child(odd) { animation-duration: 0.8s }
}

/* The dashes repeat every 130 units. */
@keyframes pour { to { transform: translateY(130px) } }
