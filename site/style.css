@import "stet/look";

@palette { color: #f0b95a; gray: warm }

:root {
  --font-heading: "Iowan Old Style", "Palatino Linotype", Palatino, Georgia, "Liberation Serif", serif;
  --ink: #f1e7d4;
  --faint-ink: #a9a3b0;
  --panel: #0e0f18;
  --line: #292b3d;
}

body { margin: 0; background: var(--panel) }

main {
  display: grid;
  grid-template: "stage plan" minmax(0, 1fr) "band plan" auto / minmax(0, 1fr) clamp(15rem, 27vw, 26rem);
  height: 100dvh;
  background: var(--panel);
  color: var(--ink);
}

aside {
  grid-area: plan;
  display: flex;
  flex-direction: column;
  gap: 0.5rem;
  min-height: 0;
  padding: 1rem;
  border-left: 1px solid var(--line);
}

aside header { display: flex; flex-wrap: wrap; align-items: baseline; justify-content: space-between; gap: 0 1rem }
aside h1 { margin: 0; font-size: 1.25rem; font-weight: 400 }
aside p { margin: 0; color: var(--faint-ink) }
aside footer { display: flex; flex-wrap: wrap; align-items: center; justify-content: space-between; gap: 0.5rem 1rem }

label { display: flex; align-items: center; gap: 0.5rem; margin: 0; font-weight: 400 }
input[type="range"] { width: 6rem }

.outdoors {
  grid-area: 1 / 1 / -1 / -1;
  position: relative;
  display: grid;
  overflow: hidden auto;
  background: linear-gradient(#080a18, #1d2750 75%);
}

.outdoors > svg { position: absolute; inset: 0; width: 100%; height: 100% }

:root:has(:modal) { overflow: hidden }

.show-plan { min-height: 2.75rem; margin-top: 0.25rem }

/* In a window this large, the plan can be read where it is. */
@media (min-width: 75rem) and (min-height: 45rem) {
  .show-plan { display: none }
}

/* On a phone that's held upright, the plan goes under the picture. */
@media (max-width: 44rem) and (orientation: portrait) {
  main { grid-template: "stage" 64dvh "band" auto "plan" 1fr / minmax(0, 1fr); height: auto; min-height: 100dvh }
  aside { border-top: 1px solid var(--line); border-left: 0 }
}
