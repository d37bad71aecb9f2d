.lineup {
  grid-area: band;
  display: grid;
  grid-template-columns: repeat(5, minmax(0, 1fr));
  border-top: 1px solid var(--line);
  container-type: inline-size;
}

button {
  display: grid;
  grid-template: auto auto 0.75rem / 3.75rem minmax(0, 1fr);
  gap: 0.1rem 0.6rem;
  height: auto;
  padding: 0.75rem;
  border-radius: 0;
  text-align: left;
  white-space: nowrap;
  outline-offset: -3px;
}

button:hover { background: #ffffff0a }
button[aria-pressed="true"] { background: #ffffff12; box-shadow: inset 0 3px currentColor }

svg { grid-row: 1 / -1; align-self: center; filter: brightness(0) invert(0.3); transition: filter 1s }
.found svg { border-radius: 0.5rem; background: #4b4152; filter: none }
small { color: var(--faint-ink) }
.found small { color: var(--ink) }

.meters { display: grid; gap: 2px; max-width: 6rem }
.meters i { height: 2px; background: currentColor; transition: width 0.4s }
.meters i:first-child { height: 4px }
.meters i:last-child { height: 1px }

@container (max-width: 54rem) {
  button { grid-template-columns: minmax(0, 1fr); padding: 0.6rem clamp(0.25rem, 5cqw - 0.9rem, 1rem); font-size: clamp(0.62rem, 2.8cqw, 0.85rem) }
  button svg { display: none }
  small { font-size: inherit }
}
