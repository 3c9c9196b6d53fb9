.target { fill: transparent; cursor: pointer; -webkit-tap-highlight-color: transparent }
.trial { fill: none; stroke: var(--seat); stroke-width: 8; stroke-linecap: round; stroke-dasharray: 10 16 }
select { flex: 0 1 14.5rem; width: auto; min-width: 0 }
