.bats path { fill: #b9a3f0 }
.loose-rock path { fill: #d98a5b; stroke: #f3b98f; stroke-linejoin: round }
.loose-rock line { stroke: #d98a5b; stroke-width: 2; stroke-linecap: round; opacity: 0.5 }

@media (prefers-reduced-motion: no-preference) {
  .bats path { animation: flap 0.35s ease-in-out infinite alternate }
  .bats g:nth-child(odd) path { animation-delay: -0.3s }
  .loose-rock { animation: tremble 0.9s ease-in-out infinite alternate }
  .caver { transform-origin: 0 -34px; animation: sway 2.4s ease-in-out infinite alternate }
  .caver.bumped { animation: jolt 0.14s 5 alternate }
}

@keyframes flap { to { transform: translateY(-3px) scaleY(0.55) } }
@keyframes tremble { to { transform: translateY(5px) } }
@keyframes sway { from { transform: rotate(-3deg) } to { transform: rotate(3deg) } }
@keyframes jolt { from { transform: rotate(-16deg) } to { transform: rotate(16deg) } }
