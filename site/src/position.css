.doomed { fill: #ff2d0a; fill-opacity: 0.2; stroke: #ffb02e; stroke-width: 3; stroke-linejoin: round }

.dots { fill: none; stroke: #e3f7ff; stroke-width: 6; stroke-linecap: round; stroke-dasharray: 0 16 }

.crack { fill: none; stroke: var(--seat); stroke-width: 4; stroke-linecap: round; stroke-linejoin: round }
.crack.missed { --seat: #ffb02e }
.crack.newest { stroke-width: 8; filter: drop-shadow(0 0 8px var(--seat)) }

.area circle { fill: #0f0b0acc }
.area text { fill: #eadfd8; font-size: 21px; font-weight: 700; text-anchor: middle }
.area.next circle { fill: #ffb02e }
.area.next text { fill: #2a0c00 }
@media (max-width: 36rem) { .area > * { scale: 1.35; translate: -8px -8px } }

.own { filter: drop-shadow(0 0 10px var(--seat)) }
.pit { fill: #4a0e04; opacity: 0.7 }
.exposed { opacity: 0.8 }
.sinking { opacity: 0; transform-box: fill-box; transform-origin: center }

@media (prefers-reduced-motion: no-preference) {
  .doomed { animation: smolder 1.2s ease-in-out 4 alternate }
  .crack { stroke-dasharray: 1; animation: crack 0.35s ease-out }
  .sinking { animation: sink 1.8s ease-in }
  .pit, .exposed { animation: surface 1s ease-in }
}

@keyframes smolder { to { fill-opacity: 0.32 } }
@keyframes crack { from { stroke-dashoffset: 1 } }
@keyframes sink { 0%, 25% { opacity: 1; scale: 1 } to { scale: 0.85; rotate: 1.5deg } }
@keyframes surface { from { opacity: 0 } }
