.stage { grid-area: stage; position: relative; min-width: 0; min-height: 0; overflow: hidden; outline: none; -webkit-user-select: none; user-select: none }

canvas { position: absolute; inset: 0; width: 100%; height: 100%; cursor: grab; touch-action: none }

/* This darkens the corners, as if the lantern didn't reach them. */
.stage::before {
  content: "";
  position: absolute;
  inset: 0;
  z-index: 1;
  background: radial-gradient(ellipse at 50% 46%, transparent 30%, #05050acc 100%);
  pointer-events: none;
}

header, .door, .encore { position: absolute; z-index: 2 }

header {
  inset: 1rem 1rem auto;
  display: flex;
  flex-wrap: wrap;
  align-items: start;
  justify-content: space-between;
  gap: 0.5rem;
  pointer-events: none;
}

.place { margin: 0; font: italic 1.25rem var(--font-heading); text-shadow: 0 1px 6px #000 }
.greeting { flex-basis: 100%; display: grid; justify-content: center }
.under-greeting { flex-basis: 100% }

.greeting p {
  margin: 0;
  padding: 0.5rem 1.4rem;
  border-radius: 2rem;
  background: #0d0c12e6;
  font: italic clamp(1.1rem, 2.2vw, 1.75rem) var(--font-heading);
}

.door { bottom: 1.5rem; left: 50%; translate: -50% 0; border-radius: 2rem; background: #0d0c12d9; white-space: nowrap }

.encore { bottom: 8rem; left: 50%; translate: -50% 0; min-height: 2.75rem; padding-inline: 1.25rem; border-radius: 2rem; white-space: nowrap }

.tips { padding: 0.5rem 0.8rem; border-radius: 0.4rem; background: #0d0c12cc; color: #cfc9d2 }
.tips p { margin: 0.15rem 0 }

@media (pointer: coarse) {
  .door kbd, .keys { display: none }
}

@media (max-width: 60rem) {
  .door { inset: auto 1rem 4.4rem auto; translate: none; min-height: 2.75rem }
}

/* Here the page scrolls. With no top of their own, the warnings stay where they'd have begun. */
@media (max-width: 44rem) and (orientation: portrait) {
  .under-greeting :global(.warnings) { position: fixed; inset-inline: 1rem }
  header:has(:global(.warnings p)) { z-index: 3 }
  .under-silence { top: 3rem }
}
