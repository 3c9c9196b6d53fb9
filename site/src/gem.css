.gem { display: inline-block; flex: none; width: 1.3em; height: 1.3em; vertical-align: -0.3em }
.body { fill: var(--seat); stroke: #170d0a; stroke-width: 4; stroke-linejoin: round }
.face { fill: white; opacity: 0.55 }

.lost .body { fill: none; stroke: var(--muted-foreground); opacity: 0.6 }
.lost .face { display: none }
