.plan { display: block; flex: 1; width: 100%; min-height: 0 }

/* It has no margin at the sides, since the wide sheet needs all of a 667-pixel phone. */
.large-plan {
  display: grid;
  grid-template: minmax(0, 1fr) auto / minmax(0, 1fr) auto;
  gap: 0;
  align-items: center;
  inset: 0;
  width: 100%;
  max-width: none;
  height: 100dvh;
  max-height: none;
  margin: 0;
  padding: 0;
  border: 0;
  border-radius: 0;
  background: var(--panel);
  animation: none;
  transition: none;
}

.large-plan:has(:global(.silence)) { grid-template-rows: auto minmax(0, 1fr) auto }
.large-plan .plan { grid-column: 1 / -1; height: 100%; margin: 0 }
.large-plan .legend { margin: 0 0 0 1rem }
.large-plan button { min-height: 44px; margin: 4px 8px 8px }
.over-legend { position: absolute; inset: auto 5rem 0.75rem 0.5rem }
.large-plan:has(.over-legend :global(p)) .legend { visibility: hidden }

.slab { fill: #141726; stroke: #242842 }
.slab.current { fill: #1a1f35; stroke: #4a5280 }
.floor { fill: #6c7194; font: italic 24px var(--font-heading); text-anchor: middle }
.floor.current { fill: var(--ink) }
.halls { fill: #272d4a }
.explored { fill: #6b583a }
.walls { fill: none; stroke: #7a82ab; stroke-width: 0.7 }
.doorway { stroke: #58aaa2; stroke-width: 2.2 }
.doorway.open { stroke: #6b583a }
.padlock { fill: #ff9d8a; fill-rule: evenodd; stroke: #0e0f18; stroke-width: 2; stroke-linejoin: round; paint-order: stroke }
.bed { fill: #cfdaff }
.beam { fill: #ffe9b8; opacity: 0.5 }
.you { fill: #fff; stroke: #0e0f18; stroke-width: 1.5 }

.route { fill: none; stroke-linecap: round; stroke-linejoin: round }
.route.low { stroke-width: 7; opacity: 0.35 }
.route.middle { stroke-width: 1.2 }
.route.high { stroke: #fff; stroke-width: 2.4; stroke-dasharray: 0 5 }

.legend { display: flex; flex-wrap: wrap; gap: 0.2rem 0.6rem; color: var(--faint-ink); font-size: 0.8rem }
.legend span { display: flex; align-items: center; gap: 0.2rem }

.pin text { font-size: 11px; font-weight: 700; text-anchor: middle; stroke: #0e0f18; stroke-width: 3.5; stroke-linejoin: round; paint-order: stroke }
.halo { opacity: 0 }

@media (prefers-reduced-motion: no-preference) {
  .halo { animation: ring 1.5s ease-out 4 }
}

@keyframes ring {
  from { opacity: 0.8 }
  to { scale: 4 }
}
