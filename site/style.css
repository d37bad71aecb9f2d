@import "stet/look";

@palette { color: #f0b95a; gray: warm }

:root {
  --font-heading: "Iowan Old Style", "Palatino Linotype", Palatino, Georgia, "Liberation Serif", serif;
  --ink: #f1e7d4;
  --faint-ink: #a9a3b0;
  --panel: #0e0f18;
  --line: #292b3d;
}

body { margin: 0; background: var(--panel) }

main { display: grid; height: 100dvh; background: var(--panel); color: var(--ink) }
