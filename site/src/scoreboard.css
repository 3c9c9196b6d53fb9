.gems { display: flex }
.standing { white-space: nowrap }
.cutting { background: color-mix(in srgb, var(--seat) 14%, transparent) }
.cutting .standing { color: var(--seat); font-weight: 600 }
.away { display: flex; align-items: center; justify-content: space-between; gap: 0.5rem }
.away button { flex: none }
