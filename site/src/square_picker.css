.squares { display: grid; grid-template: repeat(var(--rows), 1fr) / repeat(var(--columns), 1fr) }
.squares button { width: auto; height: auto; min-width: 0; min-height: 0; padding: 0; border-radius: 12% }
.squares button:hover { background: #ffffff1f }
