.target { fill: transparent; cursor: pointer; -webkit-tap-highlight-color: transparent }
.hovered, .chosen { fill: none; stroke: var(--seat); stroke-width: 6; stroke-linecap: round; stroke-dasharray: 10 16 }
.chosen { stroke: white; stroke-width: 9; filter: drop-shadow(0 0 8px var(--seat)) }
select { flex: 0 1 14.5rem; width: auto; min-width: 0 }
