.lakes {
  display: grid;
  grid-template-columns: repeat(auto-fill, minmax(min(100%, 20rem), 1fr));
  gap: 1rem;
  padding: 0;
  list-style: none;
}

.lakes li {
  position: relative;
  display: grid;
  grid-template-columns: 7.5rem minmax(0, 1fr);
  place-items: center;
  gap: 1rem;
  margin: 0;
  padding: 0.9rem;
}
.lakes li:hover, .lakes li.urgent { border-color: var(--primary) }
.lakes li > div { display: grid; justify-items: start; gap: 0.3rem; width: 100%; overflow-wrap: anywhere }
.lakes h3 { margin: 0 }
.lakes a { color: inherit; text-decoration: none }

/* The whole card is its link. */
.lakes a::after { content: ""; position: absolute; inset: 0 }

.stats { grid-template-columns: repeat(3, 1fr) }
