.readout {
  width: min(21.5rem, 100%);
  margin: 0;
  padding: 0.5rem 0.8rem;
  border-left: 3px solid;
  border-radius: 0.4rem;
  background: #0d0c12cc;
  list-style: none;
}

li { display: flex; align-items: center; gap: 0.6rem; margin: 0; padding: 0.15rem 0 }
b { color: var(--ink) }

.arrow { display: grid }
.way { flex: 1; color: #cfc9d2 }
.level { color: var(--faint-ink); font-variant-numeric: tabular-nums; white-space: nowrap }
