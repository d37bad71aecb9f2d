.welcome {
  position: relative;
  display: grid;
  gap: 1.1rem;
  justify-items: start;
  align-self: center;
  max-width: min(30rem, 44vw);
  margin: 2rem 7vw;
  font-size: 1.125rem;
  text-shadow: 0 1px 8px #080a16;
}

h1 { margin: 0; font-size: clamp(2.5rem, min(6.5vw, 12vh), 5.5rem); font-weight: 400; line-height: 0.95 }
p { margin: 0 }
.row button { min-height: 3rem; margin-top: 0.5rem; padding-inline: 1.4rem; border-radius: 2rem; font-size: 1rem }
text { fill: #37242c; font: 700 24px var(--font-heading); text-anchor: middle }

/* It's pinned to the window, and measured from the left, so that neither a street with more to say
   nor a scroll bar can move it between two presses. */
.link {
  position: fixed;
  bottom: 0.75rem;
  left: calc(100vw - 1.5rem);
  translate: -100% 0;
  min-height: 2.75rem;
  padding-inline: 1.1rem;
  border-radius: 2rem;
  background: #0d0c12d9;
  white-space: nowrap;
}

.when { color: #f0b95a; font: italic 1.25rem var(--font-heading) }
.tip { color: #b9bdd6 }
.so-far { display: flex; align-items: center; gap: 0.6rem }
.power-cut { display: grid; gap: 0.25rem }
.power-cut label { justify-self: start; min-height: 1.75rem }
.power-cut p { color: #b9bdd6; font-size: 0.9rem; line-height: 1.3 }
.wave { fill: none; opacity: 0 }

@media (prefers-reduced-motion: no-preference) {
  .wave { animation: spread 3.5s ease-out infinite }
}

@keyframes spread {
  from { opacity: 0.7 }
  to { scale: 4 }
}

@media (max-aspect-ratio: 5 / 4) {
  .outdoors svg { position: static; order: 1; align-self: end; height: 48dvh }

  /* More pavement, which keeps the link off the number over the door. */
  .outdoors > svg { box-sizing: content-box; border-bottom: 3.5rem solid #090a12 }
  .welcome { max-width: 30rem; margin-bottom: 0; font-size: 1rem }
}

/* As the window gets shorter, the introduction gives up its room to the switch and the buttons. */
@media (max-height: 52rem) {
  .welcome { gap: 0.6rem; margin-block: 0.5rem; font-size: 1rem; line-height: 1.35 }
}

@media (max-height: 40rem) {
  .welcome:has(.so-far) :is(.about, .tip) { display: none }
}

@media (max-height: 40rem) and (orientation: landscape) {
  .outdoors > svg { mask-image: linear-gradient(to right, #0005 30rem, #000 38rem) }
  .welcome { gap: 0.35rem; max-width: 30rem; margin-inline: 1.5rem; font-size: 0.9rem }
  .when { font-size: 1rem }
  h1 { font-size: 2rem }
  .row button { min-height: 2.75rem; margin-top: 0.25rem }
}
