.gems { display: flex }
.standing { white-space: nowrap }
.cutting { background: color-mix(in srgb, var(--seat) 14%, transparent) }
.cutting .standing { color: var(--seat); font-weight: 600 }
