.gems { display: flex }
.quenches { display: flex; align-items: center; gap: 0.2rem; font-size: 0.875rem }
.standing { white-space: nowrap }
.quenches + .standing { min-width: 4.2em; text-align: end }
.cutting { background: color-mix(in srgb, var(--seat) 14%, transparent) }
.cutting .standing { color: var(--seat); font-weight: 600 }
.away { display: flex; align-items: center; justify-content: space-between; gap: 0.5rem }
.away button { flex: none }
