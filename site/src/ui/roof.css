.ending {
  position: relative;
  display: grid;
  gap: 1rem;
  place-self: start center;
  justify-items: center;
  margin: 9vh 1.5rem 0;
  font-size: 1.125rem;
  text-align: center;
}

h1 { margin: 0; font-size: clamp(2.25rem, min(6vw, 10vh), 4.5rem); font-weight: 400; line-height: 1; outline: none }
p { margin: 0 }
button { min-height: 2.75rem; padding-inline: 1.25rem; border-radius: 2rem }
circle { fill: #ffe3a6; stroke: #ffc9782e; stroke-width: 16 }

.row { justify-content: center }
.volume { padding: 0.4rem 1.25rem; border-radius: 2rem; background: #0d0c12d9; font-size: 1rem }
.shield { position: fixed; width: 64px; height: 64px; translate: -50% -50%; border-radius: 50% }

/* A power cut's two extra lines would push the buttons down over the band. */
@media (max-height: 45rem) {
  .ending.long { gap: 0.3rem; font-size: 1rem }
}
