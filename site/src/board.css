/* A board is as wide as it can be while its height still fits in the window. */
.board {
  --rim: 0.5rem;
  display: grid;
  grid-template: ". columns" auto "rows lava" auto / 1.25rem minmax(0, 1fr);
  gap: 0.15rem;
  width: min(100%, max(22rem, 100dvh - 21rem) * var(--columns) / var(--rows) + 1.4rem);
  margin-inline: auto;
  direction: ltr;
  user-select: none;
}

.column-names, .row-names {
  display: grid;
  place-items: center;
  color: var(--muted-foreground);
  font-size: 0.75rem;
  font-weight: 600;
}
.column-names { grid-area: columns; grid-auto-flow: column; grid-auto-columns: 1fr; padding-inline: var(--rim) }
.row-names { grid-area: rows; grid-auto-rows: 1fr; padding-block: var(--rim) }

.lava {
  display: grid;
  padding: var(--rim);
  border-radius: calc(var(--rim) * 2);
  background: #e2490b url(/lava.svg);
}
.lava > :global(*) { grid-area: 1 / 1; min-width: 0 }
.lava svg { width: 100%; height: auto; overflow: visible }

.board .lava {
  grid-area: lava;
  position: relative;
  isolation: isolate;
  overflow: clip;
  box-shadow: 0 0 4rem -0.5rem #ff50104d;
}

/* The lava drifts on a layer of its own, so the board isn't painted again for each frame. */
.board .lava::before {
  content: "";
  position: absolute;
  inset: -60px 0 0 -90px;
  z-index: -1;
  background: inherit;
  animation: drift 20s ease-in-out infinite alternate;
}

.thumbnail {
  --rim: 0.2rem;
  width: min(100%, 5.5rem * var(--columns) / var(--rows));
  background-size: 14rem;
}

.rock { fill: url(#rock); stroke: #4a1508; stroke-width: 2; stroke-linejoin: round }
.glass { fill: url(#glass); stroke: #e3f7ff; stroke-width: 5; stroke-linejoin: round }

@keyframes drift { to { transform: translate(90px, 60px) } }
@media (prefers-reduced-motion: reduce) { .board .lava::before { animation: none } }
