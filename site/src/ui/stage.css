.stage { position: relative; min-width: 0; min-height: 0; overflow: hidden; user-select: none }

canvas { position: absolute; inset: 0; width: 100%; height: 100% }

/* This darkens the corners, as if the lantern didn't reach them. */
.stage::before {
  content: "";
  position: absolute;
  inset: 0;
  z-index: 1;
  background: radial-gradient(ellipse at 50% 46%, transparent 30%, #05050acc 100%);
  pointer-events: none;
}

.place, .door { position: absolute; z-index: 2 }
.place { top: 1rem; left: 1.25rem; margin: 0; font: italic 1.25rem var(--font-heading); text-shadow: 0 1px 6px #000 }
.door { bottom: 1.5rem; left: 50%; translate: -50% 0; border-radius: 2rem; background: #0d0c12d9; white-space: nowrap }

@media (pointer: coarse) {
  .door kbd { display: none }
}
