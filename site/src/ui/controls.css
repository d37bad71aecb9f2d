.pad {
  position: absolute;
  bottom: 1rem;
  left: 1rem;
  z-index: 2;
  display: grid;
  grid-template: ". forward ." 3rem "left back right" 3rem / 3rem 3rem 3rem;
  gap: 0.25rem;
}

button {
  display: grid;
  place-content: center;
  width: 100%;
  height: 100%;
  border: 1px solid #ffffff26;
  border-radius: 0.75rem;
  background: #0d0c1299;
  touch-action: none;
}

button:active { background: #f0b95a66 }

.forward { grid-area: forward }
.back { grid-area: back; rotate: 180deg }
.turn_left { grid-area: left; rotate: -90deg }
.turn_right { grid-area: right; rotate: 90deg }
