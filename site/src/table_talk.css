/* A reversed column stays scrolled to its end as it grows. */
.remarks { display: flex; flex-direction: column-reverse; max-height: 9rem; overflow-y: auto }
.remarks p { margin: 0 0 0.2rem }
.remarks b { color: var(--seat, var(--muted-foreground)) }
form { display: grid; grid-template-columns: minmax(0, 1fr) auto; gap: 0.5rem; align-items: start }
