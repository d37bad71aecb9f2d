.warnings { display: flex; flex-wrap: wrap; justify-content: center; gap: 0.4rem; margin: 0 }

.warnings p { margin: 0; padding: 0.3rem 1rem; border-radius: 2rem; background: #f0b95a; color: #1b1720; font-weight: 600 }
.warnings .woke { background: #a8322b; color: #fff }
