.quenchable { fill: #bfeaff33; cursor: pointer; -webkit-tap-highlight-color: transparent }
.quenchable:hover { fill: #bfeaff66 }

.quenching { display: flex; flex: 1 0 100%; flex-wrap: wrap; align-items: center; gap: 0.5rem 0.75rem }
.quenching p { flex: 1 1 14rem; margin: 0; max-width: none }
select { flex: 0 1 9.5rem; width: auto; min-width: 0 }
button[aria-pressed=true] { box-shadow: inset 0 0 0 2px var(--primary) }
