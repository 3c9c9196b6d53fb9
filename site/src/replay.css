input[type=range] { flex: 1 1 8rem; width: auto }

.moves { max-height: 13rem; margin: 0 -0.5rem; padding: 0; overflow-y: auto; list-style: none }
.moves li { margin: 0 }
.moves button {
  display: flex;
  align-items: start;
  justify-content: start;
  gap: 0.5rem;
  width: 100%;
  padding: 0.3rem 0.5rem;
  border-radius: 0.4rem;
  font-size: 0.8125rem;
  text-align: start;
  white-space: normal;
}
.moves button:hover, .moves button[aria-pressed=true] { background: var(--accent) }
.flame { flex: none; width: 1.3em; height: 1.3em; color: var(--primary-text) }
