.surface { display: block; width: 100%; height: 9.5rem; border-radius: var(--radius) }
.line { fill: none; stroke: var(--rope); stroke-width: 3; stroke-linecap: round; stroke-linejoin: round }

@media (prefers-reduced-motion: no-preference) {
  .tugged { animation: tugged 0.4s ease-in-out 4 }
  .fire { transform-origin: 540px 146px; animation: flicker 0.5s ease-in-out infinite alternate }
}

@keyframes tugged { 40% { transform: translateX(-5px) } }
@keyframes flicker { to { transform: scale(0.94, 1.1) skewX(3deg) } }
